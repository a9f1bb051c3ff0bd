// Puts a parcel's corrections in order, from the most likely to the least.
import ./correction { Correction }
import ./survey { Fault }

// A correction, and what would follow from it.
pub data Suggestion {
  correction: Correction,
  gap: Int,                 // What would be left, in thousandths of a foot.
  faults: List<Fault>,      // What would still be wrong.
  also_closes: List<Size>,  // The other parcels that it would close.
}

// Evidence from the shape, the area and the neighbors counts for more than the kind of slip.
fn Suggestion.rank(self) -> (Bool, Int, Int, Int, Int) {
  crosses = @faults.any(fault => fault is :crosses(_))
  (crosses, @faults.size, -@also_closes.size, @correction.slip().rank, @gap)
}

// README.md's order, in which each test only counts between corrections that tie on those before.
spec fn is_better(one: Suggestion, other: Suggestion) -> Bool {
  if one.faults.is_empty() != other.faults.is_empty() { return one.faults.is_empty() }
  if leaves_a_crossing(one) != leaves_a_crossing(other) { return leaves_a_crossing(other) }
  if one.faults.size != other.faults.size { return one.faults.size < other.faults.size }
  if one.also_closes.size != other.also_closes.size {
    return one.also_closes.size > other.also_closes.size
  }

  (ours, theirs) = (one.correction.slip().rank, other.correction.slip().rank)
  if ours != theirs { ours < theirs } else { one.gap < other.gap }
}

spec fn leaves_a_crossing(suggestion: Suggestion) -> Bool {
  any fault in suggestion.faults { fault is :crosses(_) }
}

pub spec fn is_best_first(found: [Suggestion]) -> Bool {
  every later in 0..found.size {
    every earlier in 0..later { not is_better(found[later], found[earlier]) }
  }
}

// The same suggestions, best first.
pub fn ranked(found: [Suggestion]) -> List<Suggestion> {
  claim every one in result {
    any each in found { identical(each, one) }
  }

  claim is_best_first(result)

  found.sorted_by(each => each.rank())
}
