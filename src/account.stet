// What it means for a share to be right. An account lists the input's passages in order, each with
// what was written for it. The filter keeps one for its proof alone, so none of this is built.
import ./container { LineCode, is_share }
import ./escape { unescaped }
import ./layout { Group, Layout }
import ./passage { Passage, Trailer }
import ./pattern { Pattern, first_fit }
import ./segment { Segment, bytes_of }
import ./written { Entry, is_container, is_trailer }

part proofs/account

// `shown` is what the line sees of a container.
pub spec data Item { passage: Passage, shown: List<Segment>, output: List<Entry> }

pub spec fn passages_of(account: [Item]) -> [Passage] { account.map(item => item.passage) }

pub spec fn is_right(layout: Layout, codes: [LineCode], account: [Item]) -> Bool {
  last = account.last() else return true
  earlier = account[..account.size - 1]
  is_right(layout, codes, earlier)
    and is_allowed(layout, passages_of(earlier), last.passage)
    and is_written_right(layout, codes, earlier, last)
}

// A container is written only as its share, and a header only ahead of a share that isn't empty.
// A trailer is written exactly if its header has been.
pub spec fn is_written_right(
  layout: Layout,
  codes: [LineCode],
  earlier: [Item],
  item: Item,
) -> Bool {
  opaque
  depth = depth_after(passages_of(earlier))
  match item.passage {
    :container(segments) => is_share(layout.container, codes, segments, item.shown)
      and is_container(item.output, waiting_after(earlier), depth, layout.container, item.shown)
    :opener(_) | :header(_) | :omitted_header(_) | :omitted_total(_) => item.output.is_empty()
    :total(trailer) | :closer(trailer) => ends_group(layout, earlier, item.output, trailer)
  }
}

spec fn ends_group(layout: Layout, earlier: [Item], output: [Entry], trailer: Trailer) -> Bool {
  if not waiting_after(earlier).is_empty() { return output.is_empty() }
  is_trailer(
    output,
    layout.container,
    trailer.pattern,
    trailer.segment,
    output_of(earlier),
    depth_after(passages_of(earlier)) - 1,
  )
}

// True if the layout has a place for the passage at this point. No part of a container can pass for
// anything else, since a header comes before any, and a container runs as far as it can.
pub spec fn is_allowed(layout: Layout, earlier: [Passage], passage: Passage) -> Bool {
  opaque
  depth = depth_after(earlier)
  stage = stage_after(earlier)
  if passage is :opener(segment) {
    return segment.is_whole()
      and depth < layout.groups.size
      and opens_child(layout, depth, segment)
      and stage is not :totals
  }

  group = layout.groups.get(depth - 1) else return false
  if passage is :container(segments) {
    return depth == layout.groups.size and stage is not :totals and is_one_box(layout, segments)
  }

  [segment] = segments_of(passage) else return false
  segment.is_whole() and not opens_child(layout, depth, segment) and match passage {
    :closer(trailer) => group.closes.fits(segment)
      and trailer.pattern == group.closes
      and agrees_with_group(layout, earlier, passage)
    :total(trailer) => first_fit(group.totals, segment) is some(total)
      and trailer.pattern == total
      and not group.closes.fits(segment)
      and agrees_with_group(layout, earlier, passage)
    :header(_) =>
      stage is :header and fits_any(group.header, segment) and not is_trailing(group, segment)
    :omitted_header(_) => stage is :header
      and fits_any(group.omit_from_header, segment)
      and not (is_trailing(group, segment) or fits_any(group.header, segment))
    :omitted_total(_) => fits_any(group.omit_from_totals, segment)
      and not is_trailing(group, segment)
      and not (ends_in_container(earlier) and fits_any(layout.container.holds, segment))
    :opener(_) | :container(_) => false
  }
}

pub spec fn may_follow(layout: Layout, earlier: [Passage], passages: [Passage]) -> Bool {
  every at, passage in passages { is_allowed(layout, earlier + passages[..at], passage) }
}

// False of a trailer whose counts or reference aren't those of the innermost open group.
pub spec fn agrees_with_group(layout: Layout, earlier: [Passage], passage: Passage) -> Bool {
  opaque
  match passage {
    :total(trailer) => counts_what_arrived(trailer, earlier)
    :closer(trailer) => layout.groups.get(depth_after(earlier) - 1) is some(group)
      and openers_after(earlier).last() is some(opener)
      and not references_differ(group, opener, trailer.segment)
      and counts_what_arrived(trailer, earlier)
    else => true
  }
}

// True if a group's first and last segments both give a reference, and not the same one.
pub spec fn references_differ(group: Group, opener: Segment, closer: Segment) -> Bool {
  opaque
  pair = group.reference else return false
  opened = unescaped(pair.opens.value_of(:reference, opener), opener.delimiters.release)
  closed = unescaped(pair.closes.value_of(:reference, closer), closer.delimiters.release)
  not opened.is_empty() and not closed.is_empty() and opened != closed
}

// True if every count of segments or children in a trailer is that of the innermost open group. A
// trailer counts itself as a segment.
spec fn counts_what_arrived(trailer: Trailer, earlier: [Passage]) -> Bool {
  depth = depth_after(earlier) - 1
  gives_counts(trailer, segments_in(earlier, depth) + 1, children_in(earlier, depth))
}

pub spec fn gives_counts(trailer: Trailer, segments: Int, children: Int) -> Bool {
  every part in trailer.pattern.parts {
    stated = trailer.segment.value_at(part.position).parse_digits(10)
    match part.value {
      :named(:segments) => stated is some(count) and count == segments
      :named(:children) => stated is some(count) and count == children
      else => true
    }
  }
}

// How many segments have arrived of the group that's open at `depth`. The outermost is at 0.
pub spec fn segments_in(passages: [Passage], depth: Int) -> Int {
  last = passages.last() else return 0
  if depth_after(passages) <= depth { return 0 }
  segments_in(passages[..passages.size - 1], depth) + segments_of(last).size
}

// How many groups or containers have arrived directly in it.
pub spec fn children_in(passages: [Passage], depth: Int) -> Int {
  last = passages.last() else return 0
  if depth_after(passages) <= depth { return 0 }
  earlier = passages[..passages.size - 1]
  is_child = last is :opener(_) | :container(_) and depth_after(earlier) == depth + 1
  children_in(earlier, depth) + if is_child { 1 } else { 0 }
}

// True of an opening segment, and then only segments that a container may hold where they are.
pub spec fn is_one_box(layout: Layout, segments: [Segment]) -> Bool {
  group = layout.groups.last() else return false
  not segments.is_empty() and is_in_order(layout, segments) and every at, segment in segments {
    segment.is_whole()
      and layout.container.opens.fits(segment) == (at == 0)
      and (at == 0
        or (fits_any(layout.container.holds, segment) and not is_trailing(group, segment)))
  }
}

// True if all that follows a segment that names an owner is allowed there.
pub spec fn is_in_order(layout: Layout, segments: [Segment]) -> Bool {
  allowed = layout.container.after_owner else return true
  every later, segment in segments {
    fits_any(allowed, segment)
      or every at in 0..later { not container.names_an_owner(layout.container, segments[at]) }
  }
}

pub spec fn opens_child(layout: Layout, depth: Int, segment: Segment) -> Bool {
  if layout.groups.get(depth) is some(child) { return child.opens.fits(segment) }
  layout.container.opens.fits(segment)
}

pub spec fn is_trailing(group: Group, segment: Segment) -> Bool {
  group.closes.fits(segment) or fits_any(group.totals, segment)
}

pub spec fn fits_any(patterns: [Pattern], segment: Segment) -> Bool {
  first_fit(patterns, segment) is not none
}

pub spec fn ends_in_container(passages: [Passage]) -> Bool {
  passages.last() is some(last) and last is :container(_)
}

// How far the input has got in the innermost open group.
pub type Stage = header | body | totals

pub spec fn stage_after(passages: [Passage]) -> Stage {
  last = passages.last() else return :body
  match last {
    :opener(_) | :header(_) | :omitted_header(_) => :header
    :container(_) | :closer(_) => :body
    :total(_) | :omitted_total(_) => :totals
  }
}

// How many groups are open.
pub spec fn depth_after(passages: [Passage]) -> Int {
  last = passages.last() else return 0
  depth_after(passages[..passages.size - 1]) + match last {
    :opener(_) => 1
    :closer(_) => -1
    else => 0
  }
}

// The first segment of each open group, from the outermost.
pub spec fn openers_after(passages: [Passage]) -> [Segment] {
  last = passages.last() else return []
  openers = openers_after(passages[..passages.size - 1])
  match last {
    :opener(segment) => openers + [segment]
    :closer(_) => openers[..max(openers.size - 1, 0)]
    else => openers
  }
}

// The account up to the end of the last batch, or outermost group, that has closed. A later trailer
// may yet show that anything after that is damaged.
pub spec fn closed_part(account: [Item]) -> [Item] {
  claim depth_after(passages_of(result)) == 0 and result.size <= account.size
  claim result == account[..result.size]

  if depth_after(passages_of(account)) == 0 {
    account
  } else {
    closed_part(account[..account.size - 1])
  }
}

// The headers of the open groups in which nothing has survived yet, from the outermost.
pub spec fn waiting_after(account: [Item]) -> [List<Segment>] {
  last = account.last() else return []
  waiting = waiting_after(account[..account.size - 1])
  outer = waiting[..max(waiting.size - 1, 0)]
  match last.passage {
    :container(_) => if last.shown.is_empty() { waiting } else { [] }
    :opener(segment) => waiting + [[segment]]
    :header(segment) => outer + [(waiting.last() else []) + [segment]]
    :closer(_) => outer
    :omitted_header(_) | :total(_) | :omitted_total(_) => waiting
  }
}

pub spec fn segments_of(passage: Passage) -> [Segment] {
  match passage {
    :container(segments) => segments
    :opener(segment) | :header(segment) | :omitted_header(segment) => [segment]
    :omitted_total(segment) => [segment]
    :total(trailer) | :closer(trailer) => [trailer.segment]
  }
}

pub spec fn input_of(passages: [Passage]) -> [Segment] {
  passages.flat_map(passage => segments_of(passage))
}

pub spec fn output_of(account: [Item]) -> [Entry] { account.flat_map(item => item.output) }

pub spec fn text_of(segments: [Segment]) -> [u8] { segments.flat_map(segment => bytes_of(segment)) }

pub spec fn print_of(entries: [Entry]) -> [u8] {
  entries.flat_map(entry => bytes_of(entry.segment))
}
