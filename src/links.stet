// Finds the deeds that have to be resolved again when one of them is changed.
import graph { Graph }
import ./deed { Parcel }

// Which parcels name which in their calls, whether or not those calls can be resolved.
pub type Links { follows: Graph, followed_by: Graph }

pub fn Links.of(parcels: [Parcel]) -> Links {
  var index_of = Map<Text, Size>()
  for index, parcel in parcels { index_of[parcel.name] = index }
  follows = Graph.of(parcels, (edit edges, parcel) => {
    for call in parcel.calls {
      if call.kind is :along(reference) and index_of.get(reference.neighbor) is some(other) {
        edges.add(other)
      }
    }
  })

  Links { followed_by: follows.reversed(), follows }
}

// A parcel, those that follow it at any remove, and all that any of them need, in the order of the
// input. These resolve by themselves just as they do among the rest.
pub fn Links.around(self, index: Size) -> List<Size> {
  followers = @followed_by.reachable([index]).map(node => Int(node))
  @follows.reachable(followers).map(node => Size(node)).sorted()
}
