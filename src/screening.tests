import ./plan { Flag, Range }
import ./visitor { Seen }

fn outcome(seen: Seen, spent: Value?, flag: Text? = none) -> Text {
  measures: List<Measure> = [
    Measure { name: "bought", kind: :rate, purpose: :primary },
    Measure { name: "spent", kind: :amount, purpose: :recorded },
  ]

  exclusions: List<Exclusion> = [
    :flag(Flag { reason: "bot" }),
    :outside(Range { reason: "odd", measure: "spent", min: 0, max: 500 }),
    :flag(Flag { reason: "staff" }),
  ]

  screen = Screen(Plan { measures, exclusions })
  var visitor = Visitor { seen, flag }
  if spent is some(amount) { visitor.record([1, amount]) }
  match screen.fate(visitor) {
    :counted(version) => "counted in {version}"
    :excluded(reason) => screen.reasons[reason]
  }
}

test "a range keeps both of its ends" {
  expect outcome(:one(1), 0) == "counted in 1" and outcome(:one(0), 500) == "counted in 0"
  expect outcome(:one(1), -0.000001) == "odd" and outcome(:one(1), 500.000001) == "odd"
}

test "the first reason that applies is the one that's recorded" {
  expect outcome(:nothing, none, "bot") == "no_exposure"
  expect outcome(:several, none, "bot") == "saw_several_versions"
  expect outcome(:one(0), none, "bot") == "no_result"
  expect outcome(:one(0), 900, "bot") == "bot"
  expect outcome(:one(0), 900, "staff") == "odd"
  expect outcome(:one(0), 5, "staff") == "staff"
}
