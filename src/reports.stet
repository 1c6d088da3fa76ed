// The routes that show an experiment's data, masked until the client closes it.
import json { Json }
import server/http { Request, Response, SignedIn }
import server/verbs { Verbs }
import ./experiment { Experiment }
import ./mask { Mask, MaskedReport }
import ./paging { Wanted }
import ./plan { Plan, Value }
import ./readout { Readout }
import ./screening { Screen, first_reason }
import ./state { database }
import ./visitor { Visitor }

pub fn add_routes(edit router: http.Router<Text>) {
  router.read("GET /experiments/:id/visitors", list_visitors)
  router.read("GET /experiments/:id/report", show_report)
  router.write("POST /experiments/:id/close", close)
  router.read("GET /experiments/:id/readout", show_readout)
}

fn show_report(caller: SignedIn<Text>, request: Request, id: Str) -> MaskedReport {
  database.read(request, state => state.masked_report(caller, id))
}

fn close(caller: SignedIn<Text>, request: Request, id: Str) -> Response {
  closing = database.read(request, state => state.prepare_closing(caller, id))
  database.write(request, caller, (state, tx) => http.json_of(200, state.close(tx, closing)))
}

fn show_readout(caller: SignedIn<Text>, request: Request, id: Str) -> Readout {
  database.read(request, state => state.readout(caller, id))
}

data VisitorView is Json {
  visitor: Text,
  version: Text?,
  counted: Bool,
  reason: Text?,
  flag: Text?,
  values: Map<Text, Value>?,
  corrected: Bool,
}

data VisitorList { visitors: List<VisitorView>, next: Text? }
VisitorList is Json { writes_null = true }

fn list_visitors(caller: SignedIn<Text>, request: Request, id: Str, wanted: Wanted) -> VisitorList {
  database.read(request, state => {
    (shown, plan) = (state.experiment(caller, id), state.sealed_plan(caller, id).plan)
    page = state.visitors_of(caller, id, wanted.from, wanted.limit)
    screen = Screen(plan)
    visitors = page.items.map(((name, row)) => view(shown, plan, screen, name, row))
    VisitorList { visitors, next: page.next }
  })
}

fn view(shown: Experiment, plan: Plan, screen: Screen, name: Str, row: Visitor) -> VisitorView {
  proved require screen.plan == plan
  claim if shown.stage is not :closed { result.version is none }
  claim if shown.stage is :closed {
    match row.seen {
      :one(at) => result.version == some(shown.versions[at].name)
      else => result.version is none
    }
  }

  claim result.visitor == name and result.flag == row.flag and result.corrected == row.is_corrected

  // A visitor's line has the first reason that applies, and they're counted just if there's none.
  claim result.reason == first_reason(plan, row)
  claim result.counted == (result.reason is none)

  fate = screen.fate(row)
  VisitorView {
    visitor: name,
    version: if shown.stage is :closed and row.seen is :one(at) {
      shown.versions[at].name
    } else {
      none
    },
    counted: fate is :counted(_),
    reason: if fate is :excluded(reason) { screen.reasons[reason] } else { none },
    flag: row.flag,
    values: row.values.map(values => by_name(plan, values)),
    corrected: row.is_corrected,
  }
}

fn by_name(plan: Plan, values: [Value]) -> Map<Text, Value> {
  var named = Map<Text, Value>()
  for column, measure in plan.measures { named[measure.name] = values[column] }
  named
}

// Until the test is closed, a visitor's line depends neither on the key nor on their version.
pub proof fn line_is_blind(
  shown: Experiment,
  mask: Mask,
  plan: Plan,
  screen: Screen,
  name: Str,
  row: Visitor,
  other: Visitor,
) {
  require shown.stage is not :closed, screen.plan == plan, row.blinded() == other.blinded()
  claim if view(shown, plan, screen, name, row) returns line
      and view(Experiment { ..shown, mask }, plan, screen, name, other) returns other_line {
    identical(line, other_line)
  }
}
