// The routes that set an experiment up.
import json { Json }
import server/http { Created, Reply, Request, Response, SignedIn }
import server/saved_state { Tx }
import server/verbs { Verbs }
import ./design { Title, Version, Versions }
import ./experiment { Experiment, Person }
import ./state { database }

pub fn add_routes(edit router: http.Router<Text>) { router.write("POST /experiments", create) }

data ExperimentView is Json { id: Text, title: Text, versions: List<Version>, client: Text }

fn view(id: Str, shown: Experiment) -> ExperimentView {
  ExperimentView { id, title: shown.title, versions: shown.versions, client: shown.client.name }
}

data NewExperiment is Json { title: Title, versions: Versions }

fn create(caller: SignedIn<Text>, request: Request, new: NewExperiment) -> Response {
  database.write(request, caller, (state, tx) => {
    created = Experiment { title: new.title, versions: new.versions, client: author(tx) }
    id = state.create(edit tx, created)
    Created(view(id, created)).respond()
  })
}

fn author(tx: Tx) -> Person {
  member = tx.members.get(tx.user_id) else panic("a signed-in caller is a member")
  Person { id: tx.user_id, name: member.name }
}
