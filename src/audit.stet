// Checks the input's trailers, before they're rewritten. A wrong count, or another group's
// reference, can be the only sign that another line's cargo has run into one of our boxes, or into
// a header. A wrong total weight can be the only sign that the layout has missed a weight, or
// counted one twice.
import ./account { children_in, depth_after, openers_after, references_differ, segments_in }
import ./damage { Damage, Reason }
import ./layout { Group, Layout }
import ./passage { Passage, Trailer }
import ./pattern { Name }
import ./segment { Segment }
import ./warning { Warning }
import ./weight { Reading, Ticks }

// A trailer's count is clamped to the largest Size as it's read, and is then more than any of
// these.
type Count = Int where 0 <= it < Size.largest()

// What has arrived of a group.
type OpenGroup {
  opener: Segment,
  segments: Count = 1,
  children: Count = 0,
  containers: Count = 0,
  weight: Reading = :exact(0),
}

pub type Audit {
  groups: List<OpenGroup> = [],  // From the outermost.
}

// True if it has the groups that are open after these passages, and has counted what's in them.
pub spec fn Audit.is_of(self, passages: [Passage]) -> Bool {
  opaque
  @groups.map(group => group.opener) == openers_after(passages)
    and @groups.size == depth_after(passages)
    and every depth, group in @groups {
      group.segments == segments_in(passages, depth)
        and group.children == children_in(passages, depth)
    }
}

pub fn Audit.new() -> Audit {
  claim result.is_of([]) and result.depth() == 0

  Audit {}
}

// How many groups are open.
pub fn Audit.depth(self) -> Int { @groups.size }

// Counts the passage that follows `earlier`. A trailer is refused if it isn't its group's, and
// gets a warning if its total weight is far off.
pub fn Audit.add(
  edit self,
  layout: Layout,
  edit passage: Passage,
  earlier: ProofOnly<List<Passage>>,
) {
  proved require @is_of(earlier)
  claim if succeeds { account.agrees_with_group(layout, earlier, passage) }
  claim if succeeds {
    @is_of(earlier + [passage]) and @depth() == depth_after(earlier + [passage])
  }

  @count(layout, passage)
  match edit passage {
    :opener(opener) => @groups.push(OpenGroup { opener })
    :total(trailer) => @check(layout, edit trailer, is_closer: false)
    :closer(trailer) => {
      @check(layout, edit trailer, is_closer: true)
      _ = @groups.pop()
    }
    :container(_) | :header(_) | :omitted_header(_) | :omitted_total(_) => {}
  }
}

fn Audit.count(edit self, layout: Layout, passage: Passage) {
  if passage is :container(segments) {
    added = weight.of_container(layout.container, segments)
    for edit group in @groups {
      group.segments += segments.size
      group.containers += 1
      group.weight.add(added)
    }
  } else {
    for edit group in @groups { group.segments += 1 }
  }

  if passage is :opener(_) | :container(_) and not @groups.is_empty() {
    @groups[@groups.size - 1].children += 1
  }
}

fn Audit.check(self, layout: Layout, edit trailer: Trailer, is_closer: Bool) {
  group = @groups.last() else panic("a trailer comes inside a group")
  rules = layout.groups[@depth() - 1]
  is_spliced = is_closer and group.has_other_reference(rules, trailer.segment)
  if refusal(group.compare_counts(trailer), is_spliced, rules) is some(reason) {
    fail Damage { place: trailer.segment.place, reason }
  }

  trailer.warning = group.weight_warning(layout, trailer)
}

// How a trailer's counts compare with what arrived.
type Counts = right | too_high | otherwise_wrong

// A trailer with several faults is refused for the one that says the most about the cause.
table refusal(counts: Counts, is_spliced: Bool, rules: Group) -> Reason? {
  :too_high        | _     | _ => :lost
  _                | true  | _ => :spliced(rules.name)
  :otherwise_wrong | false | _ => :miscounted
  :right           | false | _ => none
}

fn OpenGroup.compare_counts(self, trailer: Trailer) -> Counts {
  claim if result is :right { account.gives_counts(trailer, @segments, @children) }

  var counts = Counts.right
  for part in trailer.pattern.parts {
    :named(name) = part.value else continue
    arrived = @count_of(name) else continue
    stated = trailer.segment.raw_value(part.position).parse_size_clamped()

    // If a trailer gives a count twice, only the first is taken as a sign of a loss.
    is_first = part.position == trailer.pattern.position_of(name)
    if is_first and stated is some(count) and count > arrived { return :too_high }

    // A sender may not count a cell with no equipment, so a count of containers needn't be exact.
    if stated != arrived and name is not :containers { counts = :otherwise_wrong }
  }

  counts
}

fn OpenGroup.count_of(self, name: Name) -> Count? {
  match name {
    :segments => @segments
    :children => @children
    :containers => @containers
    else => none
  }
}

fn OpenGroup.has_other_reference(self, rules: Group, closer: Segment) -> Bool {
  claim result == references_differ(rules, @opener, closer)

  pair = rules.reference else return false
  opened = pair.opens.value(:reference, @opener)
  closed = pair.closes.value(:reference, closer)
  opened != closed and not opened.is_empty() and not closed.is_empty()
}

fn OpenGroup.weight_warning(self, layout: Layout, trailer: Trailer) -> Warning? {
  :exact(weighed) = @weight else return none
  totals = weight.of_trailer(trailer.pattern, layout.container.units, trailer.segment)
  if not totals.any(total => is_far_off(total, weighed)) { return none }
  Warning { place: trailer.segment.place, concern: :wrong_weight }
}

fn is_far_off(total: Ticks, weighed: Ticks) -> Bool {
  claim result == not (total * 99 <= weighed * 100 <= total * 101)

  max(total - weighed, weighed - total) > total / 100
}
