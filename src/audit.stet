// Checks the input's trailers, before they're rewritten. A count that's too high, or another
// group's reference, can be the only sign that another line's cargo has run into one of our boxes,
// or into a header.
import ./account { references_differ }
import ./damage { Damage }
import ./layout { Group }
import ./pattern { Name, Pattern }
import ./segment { Segment }

type OpenGroup { opener: Segment, containers_before: Int, children: Int = 0 }

pub type Audit {
  groups: List<OpenGroup> = [],  // From the outermost.
  containers: Int = 0,
}

pub spec fn Audit.openers(self) -> [Segment] { @groups.map(group => group.opener) }

pub fn Audit.new() -> Audit {
  claim result.openers().is_empty()

  Audit {}
}

// How many groups are open.
pub fn Audit.depth(self) -> Int {
  claim result == @openers().size

  @groups.size
}

pub fn Audit.open_group(edit self, opener: Segment) {
  claim @openers() == (old self).openers() + [opener]

  @count_child()
  @groups.push(OpenGroup { opener, containers_before: @containers })
}

pub fn Audit.open_container(edit self) {
  claim @openers() == (old self).openers()

  @count_child()
  @containers += 1
}

fn Audit.count_child(edit self) {
  if not @groups.is_empty() { @groups[@groups.size - 1].children += 1 }
}

// Closes the innermost open group, and refuses a closer that has another group's reference.
pub fn Audit.close_group(edit self, rules: Group, closer: Segment) {
  spec before = (old self).openers()
  claim before.last() is some(opener) and fails == references_differ(rules, opener, closer)
  claim @openers() == before[..max(before.size - 1, 0)]

  group = @groups.pop() else panic("a trailer comes inside a group")
  pair = rules.reference else return
  opened = pair.opens.value(:reference, group.opener)
  closed = pair.closes.value(:reference, closer)
  if opened != closed and not opened.is_empty() and not closed.is_empty() {
    fail Damage { place: closer.place, reason: :spliced(rules.name) }
  }
}

// Refuses a trailer of the innermost open group if it counts more than has arrived. Otherwise,
// returns false if it has a segment count, and that's wrong.
pub fn Audit.check(self, pattern: Pattern, trailer: Segment) -> Bool {
  group = @groups.last() else panic("a trailer comes inside a group")
  segments = trailer.place.segment - group.opener.place.segment + 1
  if counts_more(pattern, trailer, :segments, segments)
      or counts_more(pattern, trailer, :containers, @containers - group.containers_before)
      or counts_more(pattern, trailer, :children, group.children) {
    fail Damage { place: trailer.place, reason: :lost }
  }

  not pattern.has_name(:segments) or stated(pattern, trailer, :segments) == segments
}

fn counts_more(pattern: Pattern, trailer: Segment, name: Name, arrived: Int) -> Bool {
  stated(pattern, trailer, name) is some(count) and count > arrived
}

fn stated(pattern: Pattern, trailer: Segment, name: Name) -> Size? {
  if not pattern.has_name(name) { return none }
  pattern.raw_value(name, trailer).parse_size_clamped()
}
