// What the client is testing: the versions, and the share of the traffic that each should get.
import json { Json }

pub type Title = Text where 1 <= it.size <= 200, "must be 1 to 200 bytes"
pub type Name = Text where 1 <= it.size <= 64, "must be 1 to 64 bytes"

// A version's share of the traffic is its weight divided by the sum of the weights.
pub type Weight = Int where 1 <= it <= 1_000_000
pub data Version { name: Name, weight: Weight = 1 }
pub Version is Json

// The first is the control, which the others are compared with.
pub type Versions = List<Version>
  where 2 <= it.size <= 20 and are_distinct(it.map(version => version.name)),
    "must be 2 to 20 versions with different names"

pub fn are_distinct(names: [Text]) -> Bool { Set.of(names).size == names.size }
