// For claims only: what a generator gives when it's thrown as a fair die, time after time.
import random { Rng }

import ./genetics { Throw }

fn thrown(dice: Rng) -> (Throw, Rng) {
  var next = dice
  throw = next.below(6)
  (throw, next)
}

pub spec fn after_throws(dice: Rng, count: Int) -> Rng {
  if count <= 0 { dice } else { thrown(after_throws(dice, count - 1)).1 }
}

// The first throw is number 0.
pub spec fn nth_throw(dice: Rng, number: Int) -> Throw { thrown(after_throws(dice, number)).0 }
