// Holm's correction for multiple comparisons.
import ./probability { PValue, Probability }

const certain = 1_000_000_000  // in a Probability's units

// Holm's procedure goes from the smallest p-value up. It holds each to alpha divided by how many
// are left, itself included, and stops at the first that fails. This says whether it gets past `p`.
pub spec fn gets_past(family: [PValue], p: PValue, alpha_units: Int) -> Bool {
  every earlier in family {
    if earlier <= p {
      earlier.units * family.count(other => other >= earlier) <= alpha_units
    }
  }
}

// The smallest alpha at which Holm's procedure calls `p` significant, or 1 if there's none.
pub fn adjust(family: [PValue], p: PValue) -> PValue {
  require family.has(p)
  claim every alpha_units in 0..certain {
    (result.units <= alpha_units) == gets_past(family, p, alpha_units)
  }

  // The correction never makes a result look stronger, and is never harsher than Bonferroni's.
  claim p <= result and result.units <= p.units * family.size

  var largest = 0
  for earlier in family {
    if earlier <= p {
      largest = max(largest, earlier.units * family.count(other => other >= earlier))
    }
  }

  Probability.units(min(largest, certain))
}
