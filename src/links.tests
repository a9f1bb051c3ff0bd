import random
import ./resolve
import ./samples { parcels_of }
import ./subdivision { random_deeds }

test "a parcel's followers are around it, and so is what they need, but not who else needs that" {
  text = """
    parcel Far
    along Near forward from A to B
    along Other forward from B to A
    parcel Near
    along Changed forward from A to B
    along Nowhere forward from B to A
    parcel Changed
    parcel Onlooker
    along Other forward from A to B
    parcel Other
    """
  expect Links.of(parcels_of(text)).around(2) == [0, 1, 2, 4]
}

test "the deeds around a parcel get the same legs and problems without the rest" (seed: u64) {
  var rng = random.new(seed)
  parcels = parcels_of(random_deeds(edit rng, 0.15).join("\n"))
  among_all = resolve.resolve(parcels)
  for index in 0..parcels.size {
    around = Links.of(parcels).around(index)
    for at, alone in resolve.resolve(around.map(other => parcels[other])) {
      expect alone.legs == among_all[around[at]].legs
      expect alone.problems == among_all[around[at]].problems
    }
  }
}
