// Checks the counts in the input's trailers, before they're replaced. A count that's too high can
// be the only sign that another line's cargo has run into one of our boxes, or into a header.
import ./damage { Damage }
import ./pattern { Name, Pattern }
import ./segment { Place, Segment }

type OpenGroup { start: Place, containers_before: Int, children: Int = 0 }

pub type Audit {
  groups: List<OpenGroup> = [],  // From the outermost.
  containers: Int = 0,
}

pub fn Audit.new() -> Audit { Audit {} }

pub fn Audit.open_group(edit self, start: Place) {
  @count_child()
  @groups.push(OpenGroup { start, containers_before: @containers })
}

pub fn Audit.open_container(edit self) {
  @count_child()
  @containers += 1
}

fn Audit.count_child(edit self) {
  if not @groups.is_empty() { @groups[@groups.size - 1].children += 1 }
}

pub fn Audit.close_group(edit self) { _ = @groups.pop() }

// Refuses a trailer of the innermost open group if it counts more than has arrived. Otherwise,
// returns false if it has a segment count, and that's wrong.
pub fn Audit.check(self, pattern: Pattern, trailer: Segment) -> Bool {
  group = @groups.last() else panic("a trailer comes inside a group")
  segments = trailer.place.segment - group.start.segment + 1
  if counts_more(pattern, trailer, :segments, segments)
      or counts_more(pattern, trailer, :containers, @containers - group.containers_before)
      or counts_more(pattern, trailer, :children, group.children) {
    fail Damage { place: trailer.place, reason: :lost }
  }

  not pattern.has_name(:segments) or stated(pattern, trailer, :segments) == segments
}

fn counts_more(pattern: Pattern, trailer: Segment, name: Name, arrived: Int) -> Bool {
  stated(pattern, trailer, name) is some(count) and count > arrived
}

fn stated(pattern: Pattern, trailer: Segment, name: Name) -> Size? {
  if not pattern.has_name(name) { return none }
  pattern.raw_value(name, trailer).parse_size_clamped()
}
