import ./design { Weight }
import ./team { usual_plan }
import ./visitor { Visitor }

type Shown = u8 where it < 3
type Spent = u16 where it < 600

// The report, where a visitor who was shown `n` is stored under version `order[n]`.
fn report(
  mask: Mask,
  weights: [Weight],
  order: [Size],
  visits: [(Shown, Spent)],
  reader: Reader = :client,
) -> MaskedReport {
  plan = json.decode<Plan>(usual_plan)
  versions = List.filled_by(3, at => Version { name: "version {at}", weight: weights[at] })
  var tally = Tally(3, plan)
  for (shown, spent) in visits {
    var visitor = Visitor { seen: :one(order[shown]) }
    visitor.record([1, Number.units(spent * 1_000_000)])
    tally.add(visitor)
  }

  mask.report(versions, plan, tally, reader)
}

test "the report is the same whichever version each code stands for" (
  visits: List<(Shown, Spent)>,
) {
  codes: List<Text> = ["KKKKKK", "BBBBBB", "ZZZZZZ"]
  order: [Size; 3] = each([0, 2, 1], [1, 0, 2], [1, 2, 0], [2, 0, 1], [2, 1, 0])
  var moved = copy codes
  for shown, version in order { moved[version] = codes[shown] }

  plain = json.encode(report(Mask { codes }, [1, 1, 1], [0, 1, 2], visits))
  expect json.encode(report(Mask { codes: moved }, [1, 1, 1], order, visits)) == plain
  expect not plain.contains("version ")
}

test "in an uneven split, only visitors_needed changes with who saw what" (
  visits: List<(Shown, Spent)>,
) {
  // Each version keeps its number of visitors, but they're other visitors.
  shuffled = List.filled_by(visits.size, at => (visits[at].0, visits[visits.size - 1 - at].1))
  mask = Mask { codes: ["KKKKKK", "BBBBBB", "ZZZZZZ"] }
  reader = each(Reader.all)
  plain = report(mask, [8, 1, 1], [0, 1, 2], visits, reader)
  var moved = report(mask, [8, 1, 1], [0, 1, 2], shuffled, reader)

  // These two already know what each visitor saw.
  if reader is :client | :unmasked_analyst { moved.visitors_needed = plain.visitors_needed }
  expect json.encode(moved) == json.encode(plain)
}

test "the control's code is as likely to sort last as first" {
  sorts_first =
    List.filled_by(2_000, _ => Mask.draw(2)).count(mask => mask.codes[0] < mask.codes[1])
  expect 850 < sorts_first < 1_150
}
