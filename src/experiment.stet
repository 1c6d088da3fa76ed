// One experiment: what it tests, and who takes part.
import ./design { Title, Versions }

pub data Person { id: Text, name: Text }
pub type Role = client | analyst

pub data Experiment { title: Title, versions: Versions, client: Person, analysts: List<Person> }

// Nobody has both roles, so no one account can both clean the data and unmask it.
pub fn Experiment.role_of(self, member_id: Str) -> Role? {
  if @client.id == member_id { return :client }
  if @analysts.any(analyst => analyst.id == member_id) { :analyst } else { none }
}

// This and `may_become` judge every change that's saved, whichever route made it.
pub fn Experiment.is_new_for(self, member_id: Str) -> Bool { @client.id == member_id }

pub fn Experiment.may_become(self, next: Experiment, member_id: Str) -> Bool {
  same_design = next.title == @title and next.versions == @versions and next.client == @client
  same_design and (next.analysts == @analysts or member_id == @client.id)
}
