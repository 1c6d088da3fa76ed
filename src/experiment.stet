// One experiment: what it tests, and who takes part.
import ./design { Title, Versions }

pub data Person { id: Text, name: Text }

pub data Experiment { title: Title, versions: Versions, client: Person }
