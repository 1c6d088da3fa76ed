// P-values, the tails of the distributions that they come from, and where those tails begin.
import math { pi }
import ./plan { Alpha }

// A p-value is kept as an exact decimal, so that everything decided from it is exact.
pub type Probability = Decimal(9)
pub type PValue = Probability where 0 <= it <= 1

// Rounds up, so that rounding never makes a result significant.
pub fn p_value(tail: F64) -> PValue {
  require tail >= 0

  // A computed tail may underflow to 0, or come out a hair above 1.
  Probability.units((tail * 1e9).ceil().to_int_clamped(1, 1_000_000_000))
}

pub fn is_at_most(p: PValue, alpha: Alpha) -> Bool { p.units <= alpha.units * 1_000 }

// The chance that a chi-square variable is at least `statistic`. It starts from one or two degrees
// of freedom, which have closed forms, and each term adds two more.
pub fn chi_square_tail(statistic: F64, freedom: Int) -> F64 {
  require statistic >= 0 and freedom >= 1

  if statistic == 0 { return 1 }
  half = statistic / 2
  is_odd = freedom % 2 == 1
  var tail = if is_odd { half.sqrt().erfc() } else { (-half).exp() }
  for reached in (if is_odd { 1 } else { 2 })..freedom by 2 {
    shape = F64(reached) / 2
    tail += (shape * half.ln() - half - (shape + 1).ln_gamma()).exp()
  }

  tail
}

// The chance that a Student's t variable is at least as far from 0 as `t`, on either side.
pub fn student_tails(t: F64, freedom: F64) -> F64 {
  require freedom > 0

  if t == 0 { return 1 }
  (a, b) = (freedom / 2, 0.5)
  (x, rest) = (freedom / (freedom + t * t), t * t / (freedom + t * t))
  scale = (
    (a + b).ln_gamma() - a.ln_gamma() - b.ln_gamma() - a * (t * t / freedom).log1p() + b * rest.ln()
  ).exp()

  // It's the incomplete beta function at x. The fraction converges quickly on one side of this
  // point, and by symmetry it gives the complement on the other.
  if x < (a + 1) / (a + b + 2) {
    scale * beta_fraction(a, b, x) / a
  } else {
    1 - scale * beta_fraction(b, a, rest) / b
  }
}

// The incomplete beta function's continued fraction (DLMF 8.17.22), by Lentz's method.
fn beta_fraction(a: F64, b: F64, x: F64) -> F64 {
  var value = 1.0, upper = 1.0, lower = 0.0
  for step in 1..100_000 {
    m = F64(step / 2)
    numerator = if step % 2 == 0 { m * (b - m) } else { -(a + m) * (a + b + m) }
    term = numerator * x / ((a + F64(step - 1)) * (a + F64(step)))
    upper = 1 + term / upper
    lower = 1 / (1 + term * lower)
    value *= upper * lower
    if step % 2 == 1 and (upper * lower).is_near(1, 1e-13) { return 1 / value }
  }

  panic("the fraction converges within a few hundred steps")
}

// The distance from 0 that a standard normal variable passes with this chance, on either side.
pub fn normal_critical(tails: F64) -> F64 {
  require 0 < tails < 1

  solve_tails(tails, 0, z => (z / F64(2).sqrt()).erfc(), z => (-z * z / 2).exp() / (2 * pi).sqrt())
}

// The same for a Student's t variable, whose tails begin further out than a normal one's.
pub fn student_critical(tails: F64, freedom: F64) -> F64 {
  require 0 < tails < 1 and freedom > 0

  power = (freedom + 1) / 2
  peak = (power.ln_gamma() - (freedom / 2).ln_gamma()).exp() / (freedom * pi).sqrt()
  solve_tails(
    tails,
    normal_critical(tails),
    t => student_tails(t, freedom),
    t => peak * (-power * (t * t / freedom).log1p()).exp(),
  )
}

// Newton's method, from a point below the answer. The tails are convex, so no step overshoots.
fn solve_tails(wanted: F64, below: F64, tails: fn(F64) -> F64, density: fn(F64) -> F64) -> F64 {
  var point = below
  for _ in 0..1_000 {
    step = (tails(point) - wanted) / (2 * density(point))
    point += step
    if step <= point * 1e-12 { return point }
  }

  panic("even the heaviest tails take only a few dozen steps")
}

pub data Successes { count: Int, of: Int } where 0 <= count <= of

// Fisher's exact test, with the one-sided tail doubled. It's valid however few the successes are.
pub fn fisher_tails(first: Successes, second: Successes) -> F64 {
  is_first_ahead = first.count * second.of >= second.count * first.of
  (ahead, behind) = if is_first_ahead { (first, second) } else { (second, first) }
  total = ahead.count + behind.count
  var chance = (
    ln_choose(ahead.of, ahead.count)
      + ln_choose(behind.of, behind.count)
      - ln_choose(ahead.of + behind.of, total)
  ).exp()

  // Each step moves one more success to the side that's ahead, which is less likely than the last.
  var tail = chance
  for count in ahead.count..min(ahead.of, total) {
    if chance <= tail * F64.epsilon() { break }
    left = total - count
    chance *= F64((ahead.of - count) * left) / F64((count + 1) * (behind.of - left + 1))
    tail += chance
  }

  min(2 * tail, 1)
}

fn ln_choose(n: Int, k: Int) -> F64 {
  F64(n + 1).ln_gamma() - F64(k + 1).ln_gamma() - F64(n - k + 1).ln_gamma()
}
