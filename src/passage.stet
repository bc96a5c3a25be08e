// The pieces into which the reader cuts the input.
import ./pattern { Pattern }
import ./segment { Segment }
import ./warning { Warning }

// A whole container, or else one segment of a group.
pub type Passage =
  | container(List<Segment>)
  | opener(Segment)
  | header(Segment)
  | omitted_header(Segment)
  | total(Trailer)
  | omitted_total(Segment)
  | closer(Trailer)

// A segment that counts or weighs its group, and the layout's pattern that says where it does.
pub data Trailer {
  segment: Segment,
  pattern: read Pattern,
  warning: Warning? = none,  // The audit sets this.
}

// What the operator should be told of the passage, whoever's share is wanted. It's carried here so
// that it comes after all that's said about the box before it.
pub fn Passage.warning(self) -> Warning? {
  if self is :total(trailer) | :closer(trailer) { trailer.warning } else { none }
}
