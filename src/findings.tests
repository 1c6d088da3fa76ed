import ./plan { Measure, Value }
import ./visitor { Visitor }

// Each version has 100 visitors, and these many of them bought and left at once.
fn findings_of(outcomes: [(Int, Int)], tested: [Text], visitors: Int = 100) -> Findings {
  plan = Plan {
    measures: [
      Measure { name: "bought", kind: :rate, purpose: :primary },
      Measure { name: "left", kind: :rate, purpose: :guardrail, better: :lower },
    ],
  }

  var tally = Tally(outcomes.size, plan)
  for version, (bought, left) in outcomes {
    for at in 0..visitors {
      values: List<Value> = [if at < bought { 1 } else { 0 }, if at < left { 1 } else { 0 }]
      tally.add(Visitor { seen: :one(version), values })
    }
  }

  Findings(List.filled_by(outcomes.size, at => Version { name: "v{at}" }), plan, tested, tally)
}

test "each version is compared with the control on each tested measure" {
  found = findings_of([(10, 50), (30, 60), (5, 20)], ["bought", "left"])
  expect found.comparisons.map(it => "{it.version} {it.measure} {it.gain} {it.significant}") == [
    "v1 bought 0.200000 true",
    "v1 left -0.100000 false",
    "v2 bought -0.050000 false",
    "v2 left 0.300000 true",
  ]

  expect found.groups[2].version == "v2" and found.groups[2].means.get("left") == some(0.2)
}

test "a result that's significant alone may not be in a larger family" {
  alone = findings_of([(10, 50), (22, 50)], ["bought"]).comparisons
  expect alone.size == 1 and alone[0].significant

  among = findings_of([(10, 50), (22, 50)], ["bought", "left"]).comparisons[0]
  expect among.p_value == alone[0].p_value and among.adjusted_p_value == among.p_value * 2
  expect not among.significant
}

test "nothing is compared until each version has two visitors" {
  expect findings_of([(0, 0), (1, 0)], ["bought"], visitors: each(0, 1)).comparisons.is_empty()
}

// The formula alone would give a `high` of 0.002048, and then of -0.000101.
test "a loss's interval gives way to the test" {
  shown = findings_of([(0, 100), (0, 160), (0, 130)], ["left"], visitors: 1_000).comparisons[1]
  expect shown.significant and shown.interval == some(Interval { low: -0.062143, high: 0 })

  unsure = findings_of([(0, 100), (0, 128)], ["left"], visitors: 1_000).comparisons[0]
  expect not unsure.significant and unsure.interval == some(Interval { low: -0.055969, high: 0 })
}
