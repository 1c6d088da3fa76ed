// Reading an experiment's visitors.
part of state

pub fn State.visitors_of(
  self,
  caller: SignedIn<Text>,
  id: Str,
  cursor: Str,
  limit: Int,
) -> store.Page<(Text, Visitor)> {
  claim succeeds == @is_on_team(caller.id, id)

  _ = @find(caller.id, id)
  @visitors.all().under(id).page(cursor, limit, ((_, name), row) => (name, row))
}

type VisitorRow = ((Text, Text), Visitor)

spec fn State.rows_in(self, id: Str) -> [VisitorRow] {
  @visitors.entries().filter(entry => entry.0.0 == id)
}

// An experiment's visitors, in the order of their ids.
spec fn State.visitors_in(self, id: Str) -> [Visitor] { @rows_in(id).map(entry => entry.1) }

// Every version has the sealed plan's minimum of counted visitors.
spec fn State.has_enough_visitors(self, id: Str) -> Bool {
  @experiments.row(id) is some(row)
    and @plans.row(id) is some(sealed)
    and every version in 0..row.versions.size {
      counted_in(version, sealed.plan, @visitors_in(id)) >= sealed.plan.thresholds.min_visitors
    }
}

pub fn State.masked_report(self, caller: SignedIn<Text>, id: Str) -> MaskedReport {
  claim succeeds == (@is_on_team(caller.id, id) and @plans.row(id) is not none)
  claim if succeeds {
    @plans.row(id) is some(sealed) and result.visitors.is_of(sealed.plan, @visitors_in(id))
  }

  claim if succeeds { result.visitors.covers(@visitors.count_in(:under(id))) }

  claim if succeeds {
    any tally: Tally { @is_reported_from(caller.id, id, tally, result) }
  }

  // In an even split the client always sees the codes, and an analyst just while it's frozen.
  claim if succeeds and @experiments.row(id) is some(shown) {
    (result.groups is not none)
      == (is_even_split(shown.versions)
        and (shown.client.id == caller.id or shown.stage is :cleaned or shown.stage is :closed))
  }

  // A code has its means just for the client, or once it's closed.
  claim if succeeds and @experiments.row(id) is some(shown) and result.groups is some(groups) {
    every group in groups {
      (group.means is not none) == (shown.client.id == caller.id or shown.stage is :closed)
    }
  }

  // An analyst is told how many visitors are needed just with the codes, or once it's closed.
  claim if succeeds and @experiments.row(id) is some(shown) {
    (result.visitors_needed is not none)
      == (shown.client.id == caller.id or shown.stage is :closed or result.groups is not none)
  }

  claim if succeeds and result.visitors_needed is some(needed) {
    (needed == 0) == @has_enough_visitors(id)
  }

  (row, plan) = (@find(caller.id, id), @plan_of(id).plan)
  row.mask.report(row.versions, plan, @tally(id, row, plan), row.reader(caller.id))
}

fn State.tally(self, id: Str, tallied: Experiment, plan: Plan) -> Tally {
  // Each stored visitor is added once.
  claim result.visitors == @visitors.count_in(:under(id))
  claim result.added == @visitors_in(id)
  claim result.screen.plan == plan and result.groups.size == tallied.versions.size

  var tally = Tally(tallied.versions.size, plan)
  @add_visitors(id, edit tally)
  tally.reorder(proof_only(@visitors_in(id)))
  tally
}

// Gives the counter each of an experiment's visitors once. It's inline so that a caller's proof can
// see what else its own counter keeps, such as a tally's plan.
inline fn State.add_visitors<C: Counter>(self, id: Str, edit counter: C) {
  proved require counter.visitors_added() == []
  claim is_permutation(counter.visitors_added(), @visitors_in(id))
  claim counter.visitors_added().size == @visitors.count_in(:under(id))

  spec var walked: [VisitorRow] = []
  for row in @visitors.all().under(id) {
    invariant counter.visitors_added() == walked.map(entry => entry.1)
    invariant every entry in walked {
      entry.0.0 == id
        and @visitors.row(entry.0) == some(entry.1)
        and not _rest.rows_left().has(entry.0)
    }

    invariant every entry in @rows_in(id) { _rest.rows_left().has(entry.0) or walked.has(entry) }
    invariant walked.size + _rest.rows_left().size() == @visitors.count_in(:under(id))

    // Copying each visitor out of the table would slow this down.
    row.read(visitor => counter.add(visitor))
    spec walked = walked + [(row.key(), row.value())]
  }

  prove @visitors.entries().all_distinct(entry => entry.0)
  prove @rows_in(id).all_distinct(entry => entry.0)
  prove every entry in walked { @rows_in(id).has(entry) }
  proof same_rows_in_any_order(walked, @rows_in(id))
}

proof fn same_rows_in_any_order(a: [VisitorRow], b: [VisitorRow]) {
  require a.all_distinct(entry => entry.0), b.all_distinct(entry => entry.0)
  require every entry in a { b.has(entry) }, every entry in b { a.has(entry) }
  claim is_permutation(a, b)
}
