// Reading an experiment's visitors.
part of state

pub fn State.visitors_of(
  self,
  caller: SignedIn<Text>,
  id: Str,
  cursor: Str,
  limit: Int,
) -> store.Page<(Text, Visitor)> {
  _ = @find(caller.id, id)
  @visitors.all().under(id).page(cursor, limit, ((_, name), row) => (name, row))
}

pub fn State.masked_report(self, caller: SignedIn<Text>, id: Str) -> MaskedReport {
  claim if succeeds { result.visitors.covers(@visitors.count_in(:under(id))) }

  (row, plan) = (@find(caller.id, id), @plan_of(id).plan)
  row.mask.report(row.versions, plan, @tally(id, row, plan))
}

fn State.tally(self, id: Str, tallied: Experiment, plan: Plan) -> Tally {
  // Each stored visitor is added once.
  claim result.visitors == @visitors.count_in(:under(id))

  var tally = Tally(tallied.versions.size, plan)
  for row in @visitors.all().under(id) {
    invariant tally.visitors + _rest.rows_left().size() == @visitors.count_in(:under(id))

    tally.add(row.value())
  }

  tally
}
