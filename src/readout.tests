// These run the whole analysis, from visitors to verdict.
import random
import ./design { Version }
import ./experiment { Person }
import ./mask { Mask }
import ./plan { Direction, Measure, Number, Thresholds, Value }
import ./tally { Tally }
import ./verdict { Winner }
import ./visitor { Visitor }

// Each of three versions has 200 visitors. `values` gives one's spending, purchase and scrolling,
// from the positions of their version and of the visitor in it.
fn verdict_of(min_gain: Value, values: fn(Int, Int) -> List<Int>) -> Verdict {
  plan = Plan {
    measures: [
      Measure { name: "spent", kind: :amount, purpose: :guardrail },
      Measure { name: "bought", kind: :rate, purpose: :primary },
      Measure { name: "scrolled", kind: :amount, purpose: :recorded },
    ],
    thresholds: Thresholds { min_gain },
  }

  versions: List<Version> = [Version { name: "a" }, Version { name: "b" }, Version { name: "c" }]
  var tally = Tally(3, plan)
  for version in 0..3 {
    for at in 0..200 {
      recorded = values(version, at).map(whole => Value(Number.units(whole * 1_000_000)))
      tally.add(Visitor { seen: :one(version), values: recorded })
    }
  }

  verdict_on(versions, plan, tally)
}

fn verdict_on(versions: List<Version>, plan: Plan, tally: Tally) -> Verdict {
  (client, mask) = (Person { id: "cleo", name: "cleo" }, Mask.draw(versions.size))
  closed = Experiment { title: "Checkout", versions, mask, client, analysts: [] }
  findings = Findings(versions, plan, plan.tested_measures(), tally)
  Readout(closed, plan, findings, Moment.epoch()).verdict
}

// A tenth of the visitors buy, but half of the best version's do.
fn bought(best: Int, version: Int, at: Int) -> Int {
  Int(at < if version == best { 100 } else { 20 })
}

test "the primary measure and its sealed threshold pick the winner" {
  (best, name) = each((0, "a"), (1, "b"), (2, "c"))
  won = verdict_of(0.4, (version, at) => [at, bought(best, version, at), 0])
  expect won == :winner(Winner { version: name })
  expect verdict_of(0.400001, (version, at) => [at, bought(best, version, at), 0]) is :inconclusive
}

test "a guardrail can stop a winner, and a measure that's only recorded can't" {
  expect verdict_of(0, (version, at) => [at - 99 * version, bought(1, version, at), 0])
    is :inconclusive
  expect verdict_of(0, (version, at) => [at, bought(1, version, at), at - 99 * version])
    is :winner(_)
}

test "where the versions are all alike, a winner is declared less often than alpha" {
  var rng = random.new(1), winners = 0
  for _ in 0..1_000 {
    if verdict_of(0, (_, _) => [rng.below(100), rng.below(2), 0]) is :winner(_) { winners += 1 }
  }

  expect 0 < winners <= 50
}

// In each of two versions, these many of the 100 visitors had one unit of the measure.
type Visitors = u8 where it <= 100
data Amount { in_control: Visitors, in_challenger: Visitors, better: Direction }

fn verdict_in(unit: Value, primary: Amount, guardrail: Amount) -> Verdict {
  plan = Plan {
    measures: [
      Measure { name: "spent", kind: :amount, purpose: :primary, better: primary.better },
      Measure { name: "refunded", kind: :amount, purpose: :guardrail, better: guardrail.better },
    ],
  }

  var tally = Tally(2, plan)
  for version in 0..2 {
    counts = [primary, guardrail].map(it => [it.in_control, it.in_challenger][version])
    for at in 0..100 {
      values: List<Value> = counts.map(count => if at < count { unit } else { 0 })
      tally.add(Visitor { seen: :one(version), values })
    }
  }

  verdict_on([Version { name: "a" }, Version { name: "b" }], plan, tally)
}

test "with no min_gain, the verdict is the same whatever unit the amounts are in" (
  primary: Amount,
  guardrail: Amount,
) {
  unit: Value = each(0.000001, 0.00001, 1_000_000_000)
  expect verdict_in(unit, primary, guardrail) == verdict_in(1, primary, guardrail)
}

// slow/upgrade.py does this with that release's own server and store.
test "a readout from before there were intervals and standings is shown as it was" {
  earlier = `{"verdict":{"outcome":"winner","version":"redesign"},`
    + `"closed_at":"2027-01-07T14:19:58.846Z",`
    + `"key":[{"code":"KTCRDV","version":"current"},{"code":"GMMLPK","version":"redesign"}],`
    + `"findings":{"visitors":{"total":2000,"counted":2000,"excluded":[`
    + `{"reason":"no_exposure","visitors":0},{"reason":"saw_several_versions","visitors":0},`
    + `{"reason":"no_result","visitors":0}],"corrected":0},`
    + `"checks":{"assigned_split":{"p_value":1.000000000,"passed":true},`
    + `"counted_split":{"p_value":1.000000000,"passed":true},`
    + `"crossover":{"saw_several":0,"exposed":2000,"passed":true},"enough_visitors":true},`
    + `"groups":[{"version":"current","assigned":1000,"counted":1000,"means":{"bought":0.100000}},`
    + `{"version":"redesign","assigned":1000,"counted":1000,"means":{"bought":0.140000}}],`
    + `"comparisons":[{"version":"redesign","measure":"bought","gain":0.040000,"effect":"better",`
    + `"p_value":0.007185429,"adjusted_p_value":0.007185429,"significant":true}]}}`
  expect json.encode(json.decode<Readout>(earlier)) == earlier
}
