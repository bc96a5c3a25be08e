// Checks the input's trailers, before they're rewritten. A wrong count, or another group's
// reference, can be the only sign that another line's cargo has run into one of our boxes, or into
// a header. A wrong total weight can be the only sign that the layout has missed a weight, or
// counted one twice.
import ./account { children_in, depth_after, openers_after, references_differ, segments_in }
import ./damage { Damage }
import ./layout { Group, Layout }
import ./passage { Passage, Trailer }
import ./pattern { Name, Pattern }
import ./segment { Segment }
import ./warning { Warning }
import ./weight { Reading, Ticks }

// What has arrived of a group.
type OpenGroup {
  opener: Segment,
  segments: Int = 1,
  children: Int = 0,
  containers: Int = 0,
  weight: Reading = :exact(0),
}

pub type Audit {
  groups: List<OpenGroup> = [],  // From the outermost.
}

// True if it has the groups that are open after these passages, and has counted what's in them.
pub spec fn Audit.is_of(self, passages: [Passage]) -> Bool {
  opaque
  @groups.map(group => group.opener) == openers_after(passages)
    and @groups.size == depth_after(passages)
    and every depth, group in @groups {
      group.segments == segments_in(passages, depth)
        and group.children == children_in(passages, depth)
    }
}

pub fn Audit.new() -> Audit {
  claim result.is_of([]) and result.depth() == 0

  Audit {}
}

// How many groups are open.
pub fn Audit.depth(self) -> Int { @groups.size }

// Counts the passage that follows `earlier`. A trailer is refused if it isn't its group's, and
// gets a warning if its total weight is far off.
pub fn Audit.add(
  edit self,
  layout: Layout,
  edit passage: Passage,
  earlier: ProofOnly<List<Passage>>,
) {
  proved require @is_of(earlier)
  claim if succeeds { account.agrees_with_group(layout, earlier, passage) }
  claim if succeeds {
    @is_of(earlier + [passage]) and @depth() == depth_after(earlier + [passage])
  }

  @count(layout, passage)
  match edit passage {
    :opener(opener) => @groups.push(OpenGroup { opener })
    :total(trailer) => {
      group = @groups.last() else panic("a trailer comes inside a group")
      group.check_for_loss(trailer.pattern, trailer.segment)
      group.check_counts(trailer.pattern, trailer.segment)
      trailer.warning = group.weight_warning(layout, trailer)
    }
    :closer(trailer) => {
      group = @groups.pop() else panic("a trailer comes inside a group")
      group.check_for_loss(trailer.pattern, trailer.segment)
      group.check_reference(layout.groups[@depth()], trailer.segment)
      group.check_counts(trailer.pattern, trailer.segment)  // This says the least about the cause.
      trailer.warning = group.weight_warning(layout, trailer)
    }
    :container(_) | :header(_) | :omitted_header(_) | :omitted_total(_) => {}
  }
}

fn Audit.count(edit self, layout: Layout, passage: Passage) {
  if passage is :container(segments) {
    added = weight.of_container(layout.container, segments)
    for edit group in @groups {
      group.segments += segments.size
      group.containers += 1
      group.weight.add(added)
    }
  } else {
    for edit group in @groups { group.segments += 1 }
  }

  if passage is :opener(_) | :container(_) and not @groups.is_empty() {
    @groups[@groups.size - 1].children += 1
  }
}

// Refuses a trailer that counts more than arrived. That's all that's asked of a count of
// containers, since a sender may not count a cell with no equipment.
fn OpenGroup.check_for_loss(self, pattern: Pattern, trailer: Segment) {
  if counts_more(pattern, trailer, :segments, @segments)
      or counts_more(pattern, trailer, :containers, @containers)
      or counts_more(pattern, trailer, :children, @children) {
    fail Damage { place: trailer.place, reason: :lost }
  }
}

fn counts_more(pattern: Pattern, trailer: Segment, name: Name, arrived: Int) -> Bool {
  pattern.has_name(name)
    and pattern.raw_value(name, trailer).parse_size_clamped() is some(count)
    and count > arrived
}

// Refuses a closer that has another group's reference.
fn OpenGroup.check_reference(self, rules: Group, closer: Segment) {
  claim fails == references_differ(rules, @opener, closer)

  pair = rules.reference else return
  opened = pair.opens.value(:reference, @opener)
  closed = pair.closes.value(:reference, closer)
  if opened != closed and not opened.is_empty() and not closed.is_empty() {
    fail Damage { place: closer.place, reason: :spliced(rules.name) }
  }
}

// Refuses a trailer unless each of its counts of segments and children is exactly what arrived.
fn OpenGroup.check_counts(self, pattern: Pattern, trailer: Segment) {
  is_right = pattern.parts.all(part => match part.value {
    :named(:segments) => trailer.raw_value(part.position).parse_digits(10) == @segments
    :named(:children) => trailer.raw_value(part.position).parse_digits(10) == @children
    else => true
  })

  if not is_right { fail Damage { place: trailer.place, reason: :miscounted } }
}

fn OpenGroup.weight_warning(self, layout: Layout, trailer: Trailer) -> Warning? {
  :exact(weighed) = @weight else return none
  totals = weight.of_trailer(trailer.pattern, layout.container.units, trailer.segment)
  if not totals.any(total => is_far_off(total, weighed)) { return none }
  Warning { place: trailer.segment.place, concern: :wrong_weight }
}

fn is_far_off(total: Ticks, weighed: Ticks) -> Bool {
  claim result == not (total * 99 <= weighed * 100 <= total * 101)

  max(total - weighed, weighed - total) > total / 100
}
