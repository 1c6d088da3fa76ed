// P-values, and the tails of the distributions that they come from.
import ./plan { Alpha }

// A p-value is kept as an exact decimal, so that everything decided from it is exact.
pub type Probability = Decimal(9)
pub type PValue = Probability where 0 <= it <= 1

// Rounds up, so that rounding never makes a result significant.
pub fn p_value(tail: F64) -> PValue {
  require tail >= 0

  // A computed tail may underflow to 0, or come out a hair above 1.
  Probability.units((tail * 1e9).ceil().to_int_clamped(1, 1_000_000_000))
}

pub fn is_at_most(p: PValue, alpha: Alpha) -> Bool { p.units <= alpha.units * 1_000 }

// The chance that a chi-square variable is at least `statistic`. It starts from one or two degrees
// of freedom, which have closed forms, and each term adds two more.
pub fn chi_square_tail(statistic: F64, freedom: Int) -> F64 {
  require statistic >= 0 and freedom >= 1

  if statistic == 0 { return 1 }
  half = statistic / 2
  is_odd = freedom % 2 == 1
  var tail = if is_odd { half.sqrt().erfc() } else { (-half).exp() }
  for reached in (if is_odd { 1 } else { 2 })..freedom by 2 {
    shape = F64(reached) / 2
    tail += (shape * half.ln() - half - (shape + 1).ln_gamma()).exp()
  }

  tail
}
