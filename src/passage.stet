// The pieces into which the reader cuts the input.
import ./pattern { Pattern }
import ./segment { Segment }

// A whole container, or else one segment of a group.
pub type Passage =
  | container(List<Segment>)
  | opener(Segment)
  | header(Segment)
  | omitted_header(Segment)
  | total(Trailer)
  | omitted_total(Segment)
  | closer(Trailer)

// A segment that counts or weighs its group, and the layout's pattern that says where it does.
pub data Trailer { segment: Segment, pattern: read Pattern }
