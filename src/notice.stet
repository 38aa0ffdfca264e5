// What the warning service says, and which of two things that it said counts.

pub type Kind = warning | cancellation

// Two copies are of the same notice only if every one of these fields is equal.
pub data Notice { kind: Kind, area: Text, number: Int, text: Text }

pub fn Notice.label(self) -> Text { "{@kind.name} {@number}" }

// Numbers order an area's notices, since they can arrive in any order. A cancellation may carry
// the number of the warning that it ends, or a later one.
pub fn Notice.supersedes(self, other: Notice) -> Bool {
  if @area != other.area { return false }
  if @number != other.number { return @number > other.number }
  @kind == :cancellation and other.kind == :warning
}
