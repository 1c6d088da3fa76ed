fn adjust_all(family: [PValue]) -> List<PValue> { family.map(p => adjust(family, p)) }

test "a textbook family, unsorted" {
  expect adjust_all([0.01, 0.04, 0.03, 0.005]) == [0.03, 0.06, 0.06, 0.02]
}

test "ties share the harsher correction, and nothing goes above 1" {
  expect adjust_all([0.02, 0.02, 0.6, 0.7]) == [0.08, 0.08, 1, 1]
  expect adjust_all([0.04]) == [0.04]
}

fn agrees_with_stepping_down(family: [PValue]) -> Bool {
  var significant = List<PValue>()
  for rank, p in family.sorted() {
    if p.units * (family.size - rank) > 50_000_000 { break }
    significant.push(p)
  }

  family.filter(p => adjust(family, p) <= 0.05).sorted() == significant
}

type Thousandths = u8 where it <= 60
type SmallFamily = List<Thousandths> where it.size <= 60

test "it agrees with sorting the family and stepping down" (drawn: SmallFamily) {
  expect agrees_with_stepping_down(drawn.map(p => PValue(Probability.units(p * 1_000_000))))
}

test "so does the largest family, of 19 challengers on 20 measures" {
  family = List.filled_by(380, at => PValue(Probability.units(at * 7 % 300 * 2_000)))
  expect agrees_with_stepping_down(family)
}
