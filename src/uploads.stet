// The routes that take an experiment's data, a batch at a time. A batch is saved whole or not at
// all. Sending one again counts nobody twice, but it undoes any correction that came in between.
import json { Json }
import server/http { Request, Response, SignedIn }
import server/verbs { Verbs }
import ./bad_input { invalid }
import ./design { Name, Version }
import ./plan { Measure, Plan, Value }
import ./state { database }
import ./visitor { VisitorId }

pub fn add_routes(edit router: http.Router<Text>) {
  router.with(http.Options { max_body: 24 << 20, cpu: 5s }, group => {
    group.write("POST /experiments/:id/exposures", add_exposures)
    group.write("POST /experiments/:id/results", add_results)
    group.write("POST /experiments/:id/flags", set_flags)
  })
}

type Batch<T> = List<T> where 1 <= it.size <= 10_000, "must have 1 to 10,000 rows"
data Receipt is Json { received: Int }

data Exposure { visitor: VisitorId, version: Name }
data Exposures is Json { exposures: Batch<Exposure> }

fn add_exposures(caller: SignedIn<Text>, request: Request, id: Str, sent: Exposures) -> Response {
  database.write(request, caller, (state, tx) => {
    state.add_exposures(tx, id, versions => read_exposures(versions, sent.exposures))
    http.json_of(200, Receipt { received: sent.exposures.size })
  })
}

fn read_exposures(versions: [Version], exposures: [Exposure]) -> List<(Text, Size)> {
  var rows = List<(Text, Size)>()
  for at, exposure in exposures {
    version = versions.find_where(it => it.name == exposure.version)
      else fail invalid("exposures[{at}].version", "isn't one of the experiment's versions")
    rows.push((exposure.visitor, version))
  }

  rows
}

data VisitorResult { visitor: VisitorId, values: Map<Text, Value> }
data Results is Json { results: Batch<VisitorResult> }

fn add_results(caller: SignedIn<Text>, request: Request, id: Str, sent: Results) -> Response {
  database.write(request, caller, (state, tx) => {
    state.add_results(tx, id, plan => read_results(plan.measures, sent.results))
    http.json_of(200, Receipt { received: sent.results.size })
  })
}

fn read_results(measures: [Measure], results: [VisitorResult]) -> Map<Text, List<Value>> {
  var rows = Map<Text, List<Value>>()
  for at, row in results {
    if rows.has(row.visitor) {
      fail invalid("results[{at}].visitor", "is in this batch twice")
    }

    if row.values.size > measures.size {
      fail invalid("results[{at}].values", "has a measure that isn't in the plan")
    }

    rows[row.visitor] = measures.map(measure => read_value(measure, row, at))
  }

  rows
}

fn read_value(measure: Measure, row: VisitorResult, at: Int) -> Value {
  value = row.values.get(measure.name)
    else fail invalid("results[{at}].values.{measure.name}", "is missing")
  if measure.kind is :rate and value != 0 and value != 1 {
    fail invalid("results[{at}].values.{measure.name}", "must be 0 or 1")
  }

  value
}

// The reason has to be sent, as null to lift a flag, so that leaving it out can't lift one.
data VisitorFlag { visitor: VisitorId, reason: Name?? }
data Flags is Json { flags: Batch<VisitorFlag> }

fn set_flags(caller: SignedIn<Text>, request: Request, id: Str, sent: Flags) -> Response {
  database.write(request, caller, (state, tx) => {
    state.set_flags(tx, id, plan => read_flags(plan, sent.flags))
    http.json_of(200, Receipt { received: sent.flags.size })
  })
}

fn read_flags(plan: Plan, flags: [VisitorFlag]) -> List<(Text, Text?)> {
  var rows = List<(Text, Text?)>(), named = Set<Text>()
  for at, flag in flags {
    if named.has(flag.visitor) {
      fail invalid("flags[{at}].visitor", "is in this batch twice")
    }

    named.add(flag.visitor)
    reason = flag.reason else fail invalid("flags[{at}].reason", "is missing")
    if reason is some(given) and not plan.has_flag(given) {
      fail invalid("flags[{at}].reason", "isn't a flag in the sealed plan")
    }

    rows.push((flag.visitor, reason))
  }

  rows
}
