import ./checks { CrossoverCheck, SplitCheck }
import ./findings { Effect }
import ./plan { Loss }
import ./sample { Interval }

fn passing_checks() -> Checks {
  split = SplitCheck { p_value: 1, passed: true }
  crossover = CrossoverCheck { saw_several: 0, exposed: 1_000, passed: true }
  Checks { assigned_split: split, counted_split: split, crossover, enough_visitors: true }
}

fn shown(version: Str, gain: Number, measure: Str = "bought") -> Comparison {
  Comparison {
    ..unsure(version, gain, measure),
    p_value: 0.001,
    adjusted_p_value: 0.004,
    significant: true,
  }
}

fn unsure(version: Str, gain: Number, measure: Str = "bought") -> Comparison {
  effect: Effect = if gain > 0 { :better } else if gain < 0 { :worse } else { :same }
  Comparison { version, measure, gain, effect, p_value: 0.5 }
}

fn Comparison.within(self, low: Number, high: Number) -> Comparison {
  Comparison { ..self, interval: Interval { low, high } }
}

fn contest(min_gain: Number, max_loss: Loss?) -> Contest {
  spent = Measure { name: "spent", kind: :amount, purpose: :guardrail, max_loss }
  Contest { control: "current", primary: "bought", min_gain, guardrails: [spent] }
}

fn outcome(
  comparisons: [Comparison],
  checks: Checks = passing_checks(),
  min_gain: Number = 0.02,
  max_loss: Loss? = none,
) -> Text {
  match contest(min_gain, max_loss).decide(checks, comparisons) {
    :winner(won) => won.version
    other => "{other}"
  }
}

test "a challenger wins by a significant gain that's at least the threshold" {
  expect outcome([shown("b", 0.02)]) == "b"
  expect outcome([shown("b", 0.019999)]) == "inconclusive"
  expect outcome([shown("b", 0)], min_gain: 0) == "inconclusive"
  expect outcome([unsure("b", 0.5)]) == "inconclusive"
  expect outcome([unsure("b", 0.5), shown("b", 9, "spent")]) == "inconclusive"
  expect outcome([]) == "inconclusive"
}

test "a guardrail rules out only the version that's significantly worse on it" {
  expect outcome([shown("b", 0.1), shown("b", -1, "spent")]) == "inconclusive"
  expect outcome([shown("b", 0.1), unsure("b", -1, "spent")]) == "b"
  expect outcome([shown("b", 0.1), shown("b", -1, "spent"), shown("c", 0.05)]) == "c"
}

test "a capped guardrail is cleared just by an interval that rules out a larger loss" {
  for (spent, expected) in [
    (shown("b", -1, "spent").within(-2, -0.5), "b"),
    (shown("b", -1, "spent").within(-2.000001, -0.5), "inconclusive"),
    (unsure("b", 1, "spent").within(-2, 4), "b"),
    (unsure("b", 1, "spent").within(-2.000001, 4), "inconclusive"),
    (shown("b", 1, "spent"), "inconclusive"),
    (shown("c", 1, "spent").within(0, 2), "inconclusive"),
  ] {
    expect outcome([shown("b", 0.1).within(0.05, 0.15), spent], max_loss: 2) == expected
  }
}

test "a challenger that misses a cap neither wins nor ties, and can't stop the control" {
  (risky, safe) = (unsure("b", 0, "spent").within(-3, 3), unsure("c", 0, "spent").within(-1, 1))
  expect outcome([shown("b", each(0.05, 0.1)), risky, shown("c", 0.05), safe], max_loss: 2) == "c"
  expect outcome([shown("b", -0.1), risky, shown("c", -0.1), safe], max_loss: 2) == "current"
}

test "a difference that's cut to nothing still has its direction, but meets no min_gain" {
  (slight_win, slight_loss) = (
    Comparison { ..shown("b", 0), effect: :better },
    Comparison { ..shown("b", 0), effect: :worse },
  )
  expect outcome([slight_win], min_gain: 0) == "b"
  expect outcome([slight_loss], min_gain: 0) == "current"
  expect outcome([each(slight_win, slight_loss)], min_gain: 0.000001) == "inconclusive"
  expect outcome([shown("b", 0.1), Comparison { ..slight_loss, measure: "spent" }])
    == "inconclusive"
  expect outcome([shown("b", 0.1), shown("b", 0, "spent")]) == "b"
  expect outcome([shown("b", 0.1), shown("b", -0.000001, "spent")]) == "inconclusive"
}

test "the largest gain wins, and equal ones tie" {
  expect outcome([shown("b", 0.05), shown("c", 0.1), shown("d", 0.05)]) == "c"
  expect outcome([shown("b", 0.1), shown("c", 0.05), shown("d", 0.1)]) == "tie"
}

test "the control wins only by beating every challenger" {
  expect outcome([shown("b", -0.02), unsure("b", 1, "spent"), shown("c", -0.1)]) == "current"
  expect outcome([shown("b", -0.1), unsure("c", -0.1)]) == "inconclusive"
  expect outcome([shown("b", -0.1), shown("c", -0.01)]) == "inconclusive"
}

test "a guardrail neither stops the control from winning, nor wins for it" {
  expect outcome([shown("b", -0.1), shown("b", 9, "spent")]) == "current"
  expect outcome([unsure("b", -0.1), shown("b", -9, "spent")]) == "inconclusive"
}

test "a challenger has the first standing that applies" {
  (safe, harmful) = (unsure("b", 0, "spent").within(-9, 0.01), shown("b", -1, "spent"))
  for (primary, if_safe, if_harmful) in [
    (shown("b", 0.02).within(0.01, 0.03), Standing.qualified, Standing.blocked),
    (shown("b", 0.02), Standing.qualified, Standing.blocked),
    (shown("b", 0.01).within(0, 0.02), Standing.undecided, Standing.undecided),
    (shown("b", 0.01).within(0.001, 0.019999), Standing.ruled_out, Standing.ruled_out),
    (unsure("b", 0).within(-0.02, 0.02), Standing.undecided, Standing.undecided),
    (unsure("b", 0).within(-0.019999, 0.019999), Standing.ruled_out, Standing.ruled_out),
    (unsure("b", -1), Standing.undecided, Standing.undecided),
    (shown("b", -1), Standing.ruled_out, Standing.ruled_out),
  ] {
    rival = shown("c", each(1, -1))
    expect contest(0.02, none).standing_of([rival, primary, safe], "b")
      == StandingLine { version: "b", standing: if_safe, guardrails_missed: [] }
    expect contest(0.02, none).standing_of([rival, primary, harmful], "b")
      == StandingLine { version: "b", standing: if_harmful, guardrails_missed: ["spent"] }
  }
}

test "the guardrails that were missed are named in the plan's order" {
  guardrails =
    ["wait", "left", "spent"].map(name => Measure { name, kind: :amount, purpose: :guardrail })
  comparisons = [shown("b", -1, "spent"), shown("c", -1, "left"), shown("b", -1, "wait")]
  line = Contest { ..contest(0, none), guardrails: copy guardrails }.standing_of(comparisons, "b")
  expect line.guardrails_missed == ["wait", "spent"]
}

test "the first check that failed is the verdict, however large the gain" {
  comparisons = [shown("b", each(0.9, -0.9))]
  var checks = passing_checks()
  checks.enough_visitors = false
  expect outcome(comparisons, checks) == "too_few_visitors"
  checks.crossover.passed = false
  expect outcome(comparisons, checks) == "too_many_crossovers"
  if each(true, false) {
    checks.assigned_split.passed = false
  } else {
    checks.counted_split.passed = false
  }

  expect outcome(comparisons, checks) == "failed_traffic_check"
}
