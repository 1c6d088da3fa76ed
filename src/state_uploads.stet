// Saving what the client and the analysts upload.
part of state

data VisitorQuota { per_experiment: Int = 1_000_000, per_client: Int = 5_000_000 }

// `read` gives each visitor with the position of a version that they saw. It's only called once the
// caller has been let in, so that its refusals tell an outsider nothing.
pub fn State.add_exposures(
  edit self,
  tx: Tx,
  id: Str,
  read: fn([Version]) -> List<(Text, Size)> fails error.Error,
) {
  row = @find_as(:client, tx.user_id, id)
  require_stage(row, :collecting)
  for (name, version) in read(row.versions) {
    var known = @visitors.get((id, name)) else Visitor {}
    known.seen = known.seen.and_also(version)
    @visitors.put((id, name), known)
  }

  @check_quota(id, row.client.id)
}

pub fn State.add_results(
  edit self,
  tx: Tx,
  id: Str,
  read: fn(Plan) -> Map<Text, List<Value>> fails error.Error,
) {
  row = @find_as(:analyst, tx.user_id, id)
  require_stage(row, :collecting)
  for name, values in read(@plan_of(id).plan) {
    var known = @visitors.get((id, name)) else Visitor {}
    known.record(values)
    @visitors.put((id, name), known)
  }

  @check_quota(id, row.client.id)
}

// A reason of none lifts the visitor's flag.
pub fn State.set_flags(
  edit self,
  tx: Tx,
  id: Str,
  read: fn(Plan) -> List<(Text, Text?)> fails error.Error,
) {
  require_stage(@find_as(:analyst, tx.user_id, id), :collecting)
  for at, (name, reason) in read(@plan_of(id).plan) {
    var known =
      error.check_field("flags[{at}].visitor", @visitors.get((id, name)), "hasn't been uploaded")
    known.flag = reason
    @visitors.put((id, name), known)
  }
}

fn State.check_quota(self, id: Str, client_id: Str, quota: VisitorQuota = VisitorQuota {}) {
  if @visitors.count_under(id) > quota.per_experiment {
    fail error.conflict("The experiment has too many visitors.", code: "over_quota")
  }

  if @ids_owned_by(client_id).sum(other => @visitors.count_under(other)) > quota.per_client {
    fail error.conflict("The client's experiments have too many visitors.", code: "over_quota")
  }
}
