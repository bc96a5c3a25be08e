// What the writer puts out, and what has to be true of it. The writer's and the filter's claims are
// stated in these terms, which don't mention its tallies.
import ./layout
import ./number { is_number, worth_of }
import ./pattern { Pattern }
import ./segment { Segment }
import ./weight { Reading }

// A written segment, and what it adds to the totals. The outermost group's depth is 0.
pub data Entry { segment: Segment, role: Role }
pub type Role = plain | opens_group(depth: Size) | opens_container(depth: Size, weight: Reading)

pub fn Entry.opens_at(self, depth: Int) -> Bool {
  // The tallies and the claims about them both use this, so a slip here would change them alike.
  claim result
    == ((@role is :opens_group(group) and group == depth)
      or (@role is :opens_container(box, _) and box == depth))

  match @role {
    :plain => false
    :opens_group(own) | :opens_container(own, _) => own == depth
  }
}

pub spec fn weight_of(entry: Entry) -> Int {
  if entry.role is :opens_container(_, :exact(added)) { added } else { 0 }
}

pub spec fn is_unweighed(entry: Entry) -> Bool { entry.role is :opens_container(_, :unreadable(_)) }

// True if the pattern totals the weights since the latest group at `depth` opened, and one of those
// can't be read.
pub spec fn lacks_a_weight(pattern: Pattern, earlier: [Entry], depth: Int) -> Bool {
  start = earlier.find_last_where(entry => entry.opens_at(depth)) else return false
  pattern.part_named(:weight) is not none and earlier[start..].any(entry => is_unweighed(entry))
}

// True if the entries are these segments, whole and in order, and only the first opens anything.
pub spec fn is_run(entries: [Entry], segments: [Segment]) -> Bool {
  entries.size == segments.size and not entries.is_empty() and every at, entry in entries {
    entry.segment == segments[at] and (at == 0 or entry.role is :plain)
  }
}

// True if the entries are these headers, the last of which opens a group at `depth - 1`.
pub spec fn are_headers(entries: [Entry], headers: [List<Segment>], depth: Int) -> Bool {
  last = headers.last() else return entries.is_empty()
  start = entries.size - last.size
  start >= 0
    and is_run(entries[start..], last)
    and entries[start].role is :opens_group(own)
    and own == depth - 1
    and are_headers(entries[..start], headers[..headers.size - 1], depth - 1)
}

// True if the entries are the headers that waited and then the container, which adds to the totals
// the weight that its own written segments state. An empty container releases no header.
pub spec fn is_container(
  entries: [Entry],
  headers: [List<Segment>],
  depth: Int,
  rules: layout.Container,
  segments: [Segment],
) -> Bool {
  opaque
  if segments.is_empty() { return entries.is_empty() }
  start = entries.size - segments.size
  start >= 0
    and are_headers(entries[..start], headers, depth)
    and is_run(entries[start..], segments)
    and entries[start].role is :opens_container(own, added)
    and own == depth
    and weight.is_reading_of(added, rules, segments)
}

pub proof fn container_adds_nothing(
  entries: [Entry],
  headers: [List<Segment>],
  depth: Int,
  rules: layout.Container,
  segments: [Segment],
) {
  require is_container(entries, headers, depth, rules, segments)

  claim every entry in entries {
    segments.has(entry.segment) or any header in headers { header.has(entry.segment) }
  }

  if not segments.is_empty() {
    headers_add_nothing(entries[..entries.size - segments.size], headers, depth)
  }
}

proof fn headers_add_nothing(entries: [Entry], headers: [List<Segment>], depth: Int) {
  require are_headers(entries, headers, depth)

  claim every entry in entries {
    any header in headers { header.has(entry.segment) }
  }

  last = headers.last() else return
  headers_add_nothing(entries[..entries.size - last.size], headers[..headers.size - 1], depth - 1)
}

// True if the entries are one trailer, whose printed numbers count what's in `earlier` since the
// latest group at `depth` opened. A trailer counts itself as a segment.
pub spec fn is_trailer(
  entries: [Entry],
  rules: layout.Container,
  pattern: Pattern,
  source: Segment,
  earlier: [Entry],
  depth: Int,
) -> Bool {
  opaque
  start = earlier.find_last_where(entry => entry.opens_at(depth)) else return false
  group = earlier[start..]
  entries.size == 1
    and entries[0].role is :plain
    and group[0].role is :opens_group(_)
    and pattern.is_rewrite(entries[0].segment, source)
    and not lacks_a_weight(pattern, earlier, depth)
    and names_its_unit(entries[0].segment, rules, pattern, source)
    and states(
      entries[0].segment,
      pattern,
      group.size + 1,
      group.count(entry => entry.opens_at(depth + 1)),
      group.count(entry => entry.role is :opens_container(_, _)),
      group.sum(entry => weight_of(entry)),
    )
}

// Weights are summed in a unit of size 1, so a trailer has to name one wherever its source named
// any.
pub spec fn names_its_unit(
  written: Segment,
  rules: layout.Container,
  pattern: Pattern,
  source: Segment,
) -> Bool {
  opaque
  unit = pattern.value_of(:unit, written)
  if pattern.value_of(:unit, source).is_empty() { return unit.is_empty() }
  any name, size in rules.units { size.worth() == 100_000_000 and name.bytes == unit }
}

// True if a reader of the trailer finds each of these numbers wherever the pattern names it.
pub spec fn states(
  written: Segment,
  pattern: Pattern,
  segments: Int,
  children: Int,
  containers: Int,
  ticks: Int,
) -> Bool {
  opaque
  mark = written.delimiters.decimal
  every part in pattern.parts {
    value = written.value_at(part.position)
    match part.value {
      :named(:segments) => value == signed_decimal(segments)
      :named(:children) => value == signed_decimal(children)
      :named(:containers) => value == signed_decimal(containers)
      :named(:weight) => is_number(value, mark, 14) and worth_of(value, mark, 14) == ticks
      else => true
    }
  }
}
