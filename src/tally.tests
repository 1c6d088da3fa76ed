import ./plan { Flag, Number, Range }

type Who = u8 where it < 6
type Shown = u8 where it < 3
type Spent = u8 where it < 10
type Event = saw(Who, Shown) | spent(Who, Spent) | flagged(Who, Bool)

fn tally_of(events: [Event]) -> Tally {
  var visitors = Map<Int, Visitor>()
  for event in events {
    match event {
      :saw(who, shown) => {
        edit visitor = visitors.get_or_insert(who, Visitor {})
        visitor.seen = visitor.seen.and_also(shown)
      }
      :spent(who, spent) => visitors.get_or_insert(who, Visitor {}).record([Number.units(spent)])
      :flagged(who, is_bot) => {
        visitors.get_or_insert(who, Visitor {}).flag = if is_bot { "bot" } else { none }
      }
    }
  }

  plan = Plan {
    measures: [Measure { name: "spent", kind: :amount, purpose: :primary }],
    exclusions: [
      :flag(Flag { reason: "bot" }),
      :outside(Range { reason: "large", measure: "spent", max: Number.units(7) }),
    ],
  }

  var tally = Tally(3, plan)
  for _, visitor in visitors { tally.add(visitor) }
  tally
}

// Where one visitor belongs, and what they last spent, straight from the events.
fn model(events: [Event], visitor: Int) -> (Text, Int)? {
  var seen = Set<Int>(), last: Int? = none, is_bot = false, is_known = false
  for event in events {
    match event {
      :saw(who, shown) if who == visitor => seen.add(shown)
      :spent(who, spent) if who == visitor => last = spent
      :flagged(who, flag) if who == visitor => is_bot = flag
      else => continue
    }

    is_known = true
  }

  if not is_known { return none }
  if seen.is_empty() { return ("no_exposure", 0) }
  if seen.size > 1 { return ("saw_several_versions", 0) }
  spent = last else return ("no_result", 0)
  if is_bot { ("bot", 0) } else if spent > 7 { ("large", 0) } else { ("{seen.keys()[0]}", spent) }
}

test "the tally agrees with a reading of each visitor's history" (events: List<Event>) {
  (tally, places) = (tally_of(events), [0, 1, 2, 3, 4, 5].filter_map(who => model(events, who)))
  accounting = tally.accounting()
  expect accounting.total == places.size
  for line in accounting.excluded {
    expect line.visitors == places.count(((place, _)) => place == line.reason)
  }

  for version, group in tally.groups {
    spent = places.filter(((place, _)) => place == "{version}").map(((_, amount)) => amount)
    expect group.counted == spent.size and group.samples[0].size == spent.size
    if not spent.is_empty() {
      expect group.samples[0].mean() == Number.units(spent.sum() / spent.size)
    }
  }
}
