// Adds up an experiment's visitors, one at a time.
import json { Json }
import ./plan { Measure, Number, Plan }
import ./sample { Sample }
import ./screening { Screen }
import ./visitor { Visitor }

// One version's visitors.
pub data Group {
  assigned: Size = 0,  // saw this version and no other, whether or not they're counted
  counted: Size = 0,
  samples: List<Sample>,  // of the counted visitors, for each measure
}

pub type Tally {
  screen: Screen,
  pub readonly groups: List<Group>,
  pub readonly crossovers: Size = 0,  // saw several versions
  pub readonly visitors: Size = 0,
  excluded: List<Size>,  // for each of the screen's reasons
  corrected: Size = 0,
}
  // Nobody is lost, and nobody is in two places.
  claim @visitors == @groups.sum(group => group.counted) + @excluded.sum()

pub fn Tally.new(versions: Size, plan: Plan) -> Tally {
  claim result.visitors == 0

  screen = Screen(plan)
  Tally {
    groups: List.filled(versions, Group { samples: List.filled(plan.measures.size, Sample()) }),
    excluded: List.filled(screen.reasons.size, 0),
    screen,
  }
}

pub fn Tally.add(edit self, visitor: Visitor) {
  claim @visitors == old @visitors + 1

  // Only the version that the visitor saw can gain from them.
  claim @groups.size == old @groups.size
  claim every version in 0..@groups.size {
    visitor.seen == :one(version) or @groups[version] == (old @groups)[version]
  }

  @visitors += 1
  if visitor.is_corrected { @corrected += 1 }
  match visitor.seen {
    :nothing => {}
    :one(version) => @groups[version].assigned += 1
    :several => @crossovers += 1
  }

  match @screen.fate(visitor) {
    :excluded(reason) => @excluded[reason] += 1
    :counted(version) => @groups[version].count(visitor)
  }
}

fn Group.count(edit self, visitor: Visitor) {
  claim @counted == old @counted + 1

  @counted += 1
  values = visitor.values else panic("a counted visitor has a result")
  for column, value in values { @samples[column].add(value) }
}

// By each measure's name. A group with nobody counted has no means.
pub fn Group.means(self, measures: [Measure]) -> Map<Text, Number> {
  var means = Map<Text, Number>()
  for column, measure in measures {
    if @samples[column].mean() is some(mean) { means[measure.name] = mean }
  }

  means
}

pub data Excluded { reason: Text, visitors: Int }

// `corrected` is how many visitors, counted or not, had a result replaced by a different one.
pub data Accounting { total: Int, counted: Int, excluded: List<Excluded>, corrected: Int }
pub Accounting is Json

pub spec fn Accounting.covers(self, visitors: Int) -> Bool {
  @total == visitors and @counted + @excluded.sum(line => line.visitors) == visitors
}

pub fn Tally.accounting(self) -> Accounting {
  claim result.covers(@visitors)

  var excluded = List<Excluded>()
  for at, visitors in @excluded {
    excluded.push(Excluded { reason: @screen.reasons[at], visitors })
  }

  counted = @groups.sum(group => group.counted)
  Accounting { total: @visitors, counted, excluded, corrected: @corrected }
}
