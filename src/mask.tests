import ./design { Weight }
import ./team { usual_plan }
import ./visitor { Visitor }

type Shown = u8 where it < 3
type Spent = u16 where it < 600

// The report's JSON, where a visitor who was shown `n` is stored under version `order[n]`.
fn report(mask: Mask, weights: [Weight], order: [Size], visits: [(Shown, Spent)]) -> Text {
  plan = json.decode<Plan>(usual_plan)
  versions = List.filled_by(3, at => Version { name: "version {at}", weight: weights[at] })
  var tally = Tally(3, plan)
  for (shown, spent) in visits {
    var visitor = Visitor { seen: :one(order[shown]) }
    visitor.record([1, Number.units(spent * 1_000_000)])
    tally.add(visitor)
  }

  json.encode(mask.report(versions, plan, tally, :client))
}

test "the report is the same whichever version each code stands for" (
  visits: List<(Shown, Spent)>,
) {
  codes: List<Text> = ["KKKKKK", "BBBBBB", "ZZZZZZ"]
  order: [Size; 3] = each([0, 2, 1], [1, 0, 2], [1, 2, 0], [2, 0, 1], [2, 1, 0])
  var moved = copy codes
  for shown, version in order { moved[version] = codes[shown] }

  plain = report(Mask { codes }, [1, 1, 1], [0, 1, 2], visits)
  expect report(Mask { codes: moved }, [1, 1, 1], order, visits) == plain
  expect not plain.contains("version ")
}

test "in an uneven split, the report doesn't change with who saw what" (
  visits: List<(Shown, Spent)>,
) {
  // Each version keeps its number of visitors, but they're other visitors.
  shuffled = List.filled_by(visits.size, at => (visits[at].0, visits[visits.size - 1 - at].1))
  mask = Mask { codes: ["KKKKKK", "BBBBBB", "ZZZZZZ"] }
  expect report(mask, [8, 1, 1], [0, 1, 2], shuffled) == report(mask, [8, 1, 1], [0, 1, 2], visits)
}

test "the control's code is as likely to sort last as first" {
  sorts_first =
    List.filled_by(2_000, _ => Mask.draw(2)).count(mask => mask.codes[0] < mask.codes[1])
  expect 850 < sorts_first < 1_150
}
