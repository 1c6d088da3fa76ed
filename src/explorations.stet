// The routes for analyses that are added after unmasking.
import json { Json }
import server/http { Created, Reply, Request, Response, SignedIn }
import server/verbs { Verbs }
import ./accounts
import ./exploration { Exploration, Question }
import ./paging { Wanted }
import ./state { database }

pub fn add_routes(edit router: http.Router<Text>) {
  router.write("POST /experiments/:id/analyses", add)
  router.read("GET /experiments/:id/analyses", list)
}

fn add(caller: SignedIn<Text>, request: Request, id: Str, question: Question) -> Response {
  // A closed experiment's data never changes, so these can't be out of date by the write.
  findings = database.read(request, state => state.explore(caller, id, question))
  database.write(request, caller, (state, tx) => {
    added = Exploration { question, added_by: accounts.author(tx).name, added_at: tx.now, findings }
    state.add_exploration(tx, id, added)
    Created(added).respond()
  })
}

data AnalysisList { analyses: List<Exploration>, next: Text? }
AnalysisList is Json { writes_null = true }

fn list(caller: SignedIn<Text>, request: Request, id: Str, wanted: Wanted) -> AnalysisList {
  database.read(request, state => {
    page = state.explorations_of(caller, id, wanted.from, wanted.limit)
    AnalysisList { analyses: page.items, next: page.next }
  })
}
