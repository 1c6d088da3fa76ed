// The routes that set an experiment up, and move it from stage to stage.
import error
import json { Json }
import server/http { Created, Reply, Request, Response, SignedIn }
import server/saved_state { Tx }
import server/verbs { Verbs }
import ./accounts
import ./bad_input { invalid }
import ./design { Title, Version, Versions }
import ./experiment { Experiment, Person, SealedPlan, Stage }
import ./mask { Mask }
import ./new_plan { NewPlan }
import ./paging { Wanted }
import ./state { database }

pub fn add_routes(edit router: http.Router<Text>) {
  router.write("POST /experiments", create)
  router.read("GET /experiments", list)
  router.read("GET /experiments/:id", show)
  router.write("PUT /experiments/:id/analysts", set_analysts)
  router.write("POST /experiments/:id/plan", seal)
  router.read("GET /experiments/:id/plan", show_plan)
  router.write("POST /experiments/:id/reopen", reopen)

  // This looks at every visitor, and a million of them come close to the usual limit.
  router.with(http.Options { cpu: 5s }, group => {
    group.write("POST /experiments/:id/finish", finish_cleaning)
  })
}

data ExperimentView is Json {
  id: Text,
  title: Text,
  stage: Stage,
  times_reopened: Int,
  versions: List<Version>,
  client: Text,
  analysts: List<Text>,
}

fn view(id: Str, shown: Experiment) -> ExperimentView {
  ExperimentView {
    id,
    title: shown.title,
    stage: shown.stage,
    times_reopened: shown.times_reopened,
    versions: shown.versions,
    client: shown.client.name,
    analysts: shown.analysts.map(analyst => analyst.name),
  }
}

type AnalystNames = List<Text> where 1 <= it.size <= 50, "must name 1 to 50 members"
data NewExperiment is Json { title: Title, versions: Versions, analysts: AnalystNames }

fn create(caller: SignedIn<Text>, request: Request, new: NewExperiment) -> Response {
  database.write(request, caller, (state, tx) => {
    analysts = find_analysts(tx, new.analysts)
    created = Experiment {
      title: new.title,
      versions: new.versions,
      mask: Mask.draw(new.versions.size),
      client: accounts.author(tx),
      analysts,
    }

    id = state.create(edit tx, created)
    Created(view(id, created)).respond()
  })
}

data ExperimentList { experiments: List<ExperimentView>, next: Text? }
ExperimentList is Json { writes_null = true }

fn list(caller: SignedIn<Text>, request: Request, wanted: Wanted) -> ExperimentList {
  database.read(request, state => {
    page = state.experiments_of(caller, wanted.from, wanted.limit)
    ExperimentList { experiments: page.items.map(((id, row)) => view(id, row)), next: page.next }
  })
}

fn show(caller: SignedIn<Text>, request: Request, id: Str) -> ExperimentView {
  database.read(request, state => view(id, state.experiment(caller, id)))
}

data NewAnalysts is Json { analysts: AnalystNames }

fn set_analysts(
  caller: SignedIn<Text>,
  request: Request,
  id: Str,
  new: http.Later<NewAnalysts>,
) -> Response {
  database.write(request, caller, (state, tx) => {
    changed =
      state.set_analysts(edit tx, id, clients_tx => find_analysts(clients_tx, new.read().analysts))
    http.json_of(200, view(id, changed))
  })
}

fn seal(caller: SignedIn<Text>, request: Request, id: Str, new: NewPlan) -> Response {
  database.write(request, caller, (state, tx) => {
    Created(state.seal(tx, id, new, sealed_by: accounts.author(tx).name)).respond()
  })
}

fn show_plan(caller: SignedIn<Text>, request: Request, id: Str) -> SealedPlan {
  database.read(request, state => state.sealed_plan(caller, id))
}

fn finish_cleaning(caller: SignedIn<Text>, request: Request, id: Str) -> Response {
  database.write(
    request,
    caller,
    (state, tx) => http.json_of(200, view(id, state.finish_cleaning(tx, id))),
  )
}

fn reopen(caller: SignedIn<Text>, request: Request, id: Str) -> Response {
  database.write(request, caller, (state, tx) => http.json_of(200, view(id, state.reopen(tx, id))))
}

fn find_analysts(tx: Tx, names: [Text]) -> List<Person> {
  var analysts = List<Person>()
  for at, name in names {
    field = "analysts[{at}]"
    if accounts.is_address(name) {
      fail invalid(field, "an analyst's name can't be an email address")
    }

    member = error.check_field(field, tx.members.by_name(name), "isn't a member's name")
    if member.id == tx.user_id { fail invalid(field, "a client can't be their own analyst") }

    analysts.push_unique(Person { id: member.id, name: member.name })
  }

  analysts
}
