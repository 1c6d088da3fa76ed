// The rule that a test can't be finished while too many of its visitors have no result.
import error
import ./visitor { Counter, Visitor }

// At most one in this many may be missing. The refusal's message says so in words.
const most_missing_one_in = 5

// At most a fifth of those who saw just one version have no result. It has its own 5, so that a
// slip in the constant can't change the claims too.
pub spec fn has_enough_results(visitors: [Visitor]) -> Bool {
  5 * visitors.count(it => it.seen is :one(_) and it.values is none)
    <= visitors.count(it => it.seen is :one(_))
}

// A `Tally` could say this too, but would take twice as long, and other changes wait for a finish.
pub type MissingResults {
  added: ProofOnly<List<Visitor>> = proof_only([]),
  saw_one: Size = 0,
  missing: Size = 0,  // of those who saw just one version
}
  claim @saw_one == @added.count(it => it.seen is :one(_))
  claim @missing == @added.count(it => it.seen is :one(_) and it.values is none)

pub fn MissingResults.new() -> MissingResults {
  claim result.visitors_added() == []

  MissingResults {}
}

pub MissingResults is Counter {
  spec fn visitors_added(self) -> [Visitor] { @added }

  fn add(edit self, visitor: Visitor) {
    @added = proof_only(@added + [visitor])
    if visitor.seen is :one(_) {
      @saw_one += 1
      if visitor.values is none { @missing += 1 }
    }
  }
}

pub fn MissingResults.check(self) {
  claim succeeds == has_enough_results(@visitors_added())

  if @missing * most_missing_one_in <= @saw_one { return }
  rule: error.Sentence = "At most a fifth may be. Those who did nothing need a result too."
  fail error.conflict(
    "Results are missing for {@missing} of the {@saw_one} who saw just one version. {rule}",
    code: "missing_results",
  )
}
