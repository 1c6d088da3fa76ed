// One experiment: what it tests, who takes part, and how far it has got.
import json { Json }
import ./design { Title, Versions }
import ./mask { Mask, Reader }
import ./plan { Plan }
import ./visitor { Visitor }

pub data Person { id: Text, name: Text }
pub type Role = client | analyst

// The data is frozen from `cleaned` on.
pub type Stage = planning | collecting | cleaned | closed

pub data SealedPlan { plan: Plan, sealed_by: Text, sealed_at: Moment }
pub SealedPlan is Json

pub data Experiment {
  title: Title,
  versions: Versions,
  mask: Mask,
  client: Person,
  analysts: List<Person>,
  stage: Stage = :planning,
  times_reopened: Size = 0,
}

// Who may move an experiment from one stage to another, if anyone may.
pub table mover(from: Stage, to: Stage) -> Role? {
  :planning   | :collecting => :analyst
  :collecting | :cleaned    => :analyst
  :cleaned    | :collecting => :client
  :cleaned    | :closed     => :client
  _           | _           => none
}

// Nobody has both roles, so no one account can both clean the data and unmask it.
pub fn Experiment.role_of(self, member_id: Str) -> Role? {
  if @client.id == member_id { return :client }
  if @analysts.any(analyst => analyst.id == member_id) { :analyst } else { none }
}

// Which report a member of the team gets.
pub fn Experiment.reader(self, member_id: Str) -> Reader {
  if @client.id == member_id { return :client }
  match @stage {
    :planning | :collecting => :cleaning_analyst
    :cleaned => :finished_analyst
    :closed => :unmasked_analyst
  }
}

// This and the next two judge every change that's saved, whichever route made it.
pub fn Experiment.is_new_for(self, member_id: Str) -> Bool {
  @client.id == member_id and @stage is :planning
}

pub fn Experiment.may_become(self, next: Experiment, member_id: Str) -> Bool {
  same_design = next.title == @title
    and next.versions == @versions
    and next.mask == @mask
    and next.client == @client
  may_move = mover(@stage, next.stage) is some(role) and @role_of(member_id) == some(role)

  // Closing goes by this count to tell whether the data may have changed since it was read.
  is_reopened = @stage is :cleaned and next.stage is :collecting
  same_design
    and next.times_reopened - @times_reopened == Int(is_reopened)
    and (next.analysts == @analysts or member_id == @client.id)
    and (next.stage == @stage or may_move)
}

// An analyst who could change what a visitor saw would learn a code by it.
pub fn Experiment.takes_data_from(self, member_id: Str, was: Visitor, now: Visitor) -> Bool {
  @stage is :collecting and match @role_of(member_id) {
    some(:client) => now == Visitor { ..was, seen: now.seen }
      and (now.seen == was.seen or was.seen is :nothing or now.seen is :several)
    some(:analyst) => now.seen == was.seen
      and (now.is_corrected
        or (not was.is_corrected and (was.values is none or now.values == was.values)))
    none => false
  }
}
