// What's known of one visitor. The client says what they saw, and the analysts what they did.
import ./plan { Value }

pub type VisitorId = Text where 1 <= it.size <= 128, "must be 1 to 128 bytes"

// `one` has the version's position in the experiment's list.
pub type Seen = nothing | one(Size) | several

pub data Visitor {
  seen: Seen = :nothing,
  values: List<Value>? = none,  // one for each of the plan's measures, in their order
  is_corrected: Bool = false,
  flag: Text? = none,  // the reason of one of the plan's flags
}

pub fn Seen.and_also(self, version: Size) -> Seen {
  // Seeing a version again changes nothing, and seeing another is never forgotten.
  claim (result == :one(version)) == (self is :nothing or self == :one(version))
  claim result == :one(version) or result is :several

  match self {
    :nothing => :one(version)
    :one(earlier) if earlier == version => self
    else => :several
  }
}

// A later result replaces an earlier one, and never adds to it.
pub fn Visitor.record(edit self, take values: List<Value>) {
  if @values is some(earlier) and earlier != values { @is_corrected = true }
  @values = values
}

// The visitor as an analyst may know them, with no sign of which one version they saw.
pub spec fn Visitor.blinded(self) -> Visitor {
  if @seen is :one(_) { Visitor { ..self, seen: :one(0) } } else { self }
}

// The visitor as they'd be stored if two versions changed places.
pub spec fn Visitor.with_swap(self, i: Size, j: Size) -> Visitor {
  if @seen == :one(i) { return Visitor { ..self, seen: :one(j) } }
  if @seen == :one(j) { Visitor { ..self, seen: :one(i) } } else { self }
}

// Adds up visitors, one at a time. Only proofs see which ones it has been given.
pub trait Counter {
  spec visitors_added(self) -> [Visitor]

  add(edit self, visitor: Visitor)
    claim @visitors_added() == (old self).visitors_added() + [visitor]
}
