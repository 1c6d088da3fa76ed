// The routes that show an experiment's data.
import json { Json }
import server/http { Request, SignedIn }
import server/verbs { Verbs }
import ./mask { MaskedReport }
import ./paging { Wanted }
import ./plan { Plan, Value }
import ./screening { Screen }
import ./state { database }
import ./visitor { Visitor }

pub fn add_routes(edit router: http.Router<Text>) {
  router.read("GET /experiments/:id/visitors", list_visitors)
  router.read("GET /experiments/:id/report", show_report)
}

fn show_report(caller: SignedIn<Text>, request: Request, id: Str) -> MaskedReport {
  database.read(request, state => {
    (shown, plan) = (state.experiment(caller, id), state.sealed_plan(caller, id).plan)
    shown.mask.report(shown.versions, plan, state.tally(caller, id, plan))
  })
}

data VisitorView is Json {
  visitor: Text,
  counted: Bool,
  reason: Text?,
  flag: Text?,
  values: Map<Text, Value>?,
  corrected: Bool,
}

data VisitorList { visitors: List<VisitorView>, next: Text? }
VisitorList is Json { writes_null = true }

fn list_visitors(caller: SignedIn<Text>, request: Request, id: Str, wanted: Wanted) -> VisitorList {
  database.read(request, state => {
    plan = state.sealed_plan(caller, id).plan
    page = state.visitors_of(caller, id, wanted.from, wanted.limit)
    screen = Screen(plan.measures, plan.exclusions)
    visitors = page.items.map(((name, row)) => view(plan, screen, name, row))
    VisitorList { visitors, next: page.next }
  })
}

fn view(plan: Plan, screen: Screen, name: Str, row: Visitor) -> VisitorView {
  fate = screen.fate(row)
  VisitorView {
    visitor: name,
    counted: fate is :counted(_),
    reason: if fate is :excluded(reason) { screen.reasons[reason] } else { none },
    flag: row.flag,
    values: row.values.map(values => by_name(plan, values)),
    corrected: row.is_corrected,
  }
}

fn by_name(plan: Plan, values: [Value]) -> Map<Text, Value> {
  var named = Map<Text, Value>()
  for column, measure in plan.measures { named[measure.name] = values[column] }
  named
}
