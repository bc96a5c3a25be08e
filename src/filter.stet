// Follows the input through the layout's groups, and passes one line's share of it to the writer.
import ./audit { Audit }
import ./container { Doubt, LineCode }
import ./damage { Damage }
import ./layout { Group, Layout }
import ./pattern { Pattern, first_match }
import ./segment { Place, Segment, bytes_of }
import ./splitter { Splitter }
import ./writer { Writer }
import ./written { Entry }

// How far the input has got in the innermost open group.
type Stage = header | body | totals

// What a segment is for, given where it comes.
type Step =
  | open_group
  | open_container
  | add_to_container
  | add_to_header
  | omit_from_header
  | add_total(read Pattern)
  | omit_from_totals
  | close_group(read Pattern)

// Something that the operator should know, and that the share doesn't show.
pub data Warning { place: Place, concern: Concern }
pub type Concern = unclear_owner(Doubt) | miscounted

pub fn Concern.message(self) -> Text {
  match self {
    :unclear_owner(doubt) => "the box is treated as another line's, since {doubt.message}"
    :miscounted => "the trailer's segment count is wrong, so the input may be damaged"
  }
}

pub type Filter {
  layout: read Layout,
  codes: [LineCode],
  splitter: Splitter,
  stage: Stage = :body,
  audit: Audit,
  container: List<Segment> = [],  // This is empty unless a container is open.
  writer: Writer,
}
  claim every segment in @container { segment.is_whole() }

pub fn Filter.new(layout: Layout, codes: [LineCode]) -> Filter {
  Filter { layout, codes, splitter: Splitter(layout.delimiters), audit: Audit(), writer: Writer() }
}

// Reads the next piece of input, which may end anywhere, and returns the next piece of the share.
pub fn Filter.feed(edit self, input: [u8], warn: fn(Warning)) -> List<u8> {
  for byte in input {
    if @splitter.ends_before(byte) { @accept(@splitter.take_segment(), warn) }
    @splitter.push(byte)
  }

  printed(@writer.take_ready())
}

// Returns the end of the share.
pub fn Filter.finish(edit self, warn: fn(Warning)) -> List<u8> {
  last = @splitter.finish() else return []
  place = last.place
  @accept(last, warn)
  if @writer.depth() > 0 {
    fail Damage { place, reason: :no_trailer(@layout.groups[@writer.depth() - 1].name) }
  }

  printed(@writer.take_ready())
}

fn printed(entries: [Entry]) -> List<u8> {
  var bytes = List<u8>()
  for entry in entries { bytes.extend(entry.segment.bytes()) }
  bytes
}

fn Filter.accept(edit self, take segment: Segment, warn: fn(Warning)) {
  proved require segment.is_whole() and bytes_of(@splitter.held).is_empty()

  // These come first, so that a container isn't written if what ends it is damage.
  step = step_for(@layout, @writer.depth(), @stage, not @container.is_empty(), segment)
  is_counted_right = @check_counts(step, segment)
  if step is not :add_to_container { @settle_container(warn) }
  if not is_counted_right { warn(Warning { place: segment.place, concern: :miscounted }) }

  @stage = match step {
    :open_group | :add_to_header | :omit_from_header => :header
    :open_container | :add_to_container | :close_group(_) => :body
    :add_total(_) | :omit_from_totals => :totals
  }

  match step {
    :open_group => @writer.open_group(segment)
    :open_container | :add_to_container => @container.push(segment)
    :add_to_header => @writer.add_to_header(segment)
    :add_total(total) => @writer.add_total(total, segment)
    :omit_from_header | :omit_from_totals => {}
    :close_group(closer) => {
      @writer.close_group(closer, segment)
      if @writer.depth() == 0 { @splitter.expect_batch(@layout.delimiters) }
    }
  }
}

// Returns false if the segment is a trailer whose segment count is wrong, but shows no loss.
fn Filter.check_counts(edit self, step: Step, segment: Segment) -> Bool {
  holds_containers = @writer.depth() == @layout.groups.size
  is_right = step is not (:add_total(pattern) | :close_group(pattern))
    or @audit.check(pattern, segment, holds_containers)
  match step {
    :open_group => @audit.open_group(segment.place)
    :open_container => @audit.open_container()
    :close_group(_) => @audit.close_group()
    else => {}
  }

  is_right
}

fn Filter.settle_container(edit self, warn: fn(Warning)) {
  place = @container.first()?.place else return
  share = container.share(@layout.container, @codes, replace(edit @container, []))
  if share.ownership is :unclear(doubt) { warn(Warning { place, concern: :unclear_owner(doubt) }) }
  @writer.add_container(@layout.container, take share.segments)
}

// Segments that shape a group are tried first, so `holds` can list LOC though LOC+147 opens the
// next container. A segment that the layout doesn't expect is refused, since it may be a damaged
// opener, and what follows it may be another line's.
fn step_for(
  layout: Layout,
  depth: Int,
  stage: Stage,
  in_container: Bool,
  segment: Segment,
) -> Step {
  if depth == 0 {
    if layout.groups[0].opens.matches(segment) { return :open_group }
    fail Damage { place: segment.place, reason: :outside(layout.groups[0].name) }
  }

  group = layout.groups[depth - 1]
  child = layout.groups.get(depth)
  if (child?.opens else layout.container.opens).matches(segment) {
    if stage is :totals { fail misplaced(group, segment) }  // The totals would be wrong.
    return if child is none { :open_container } else { :open_group }
  }

  if group.closes.matches(segment) { return :close_group(group.closes) }
  if first_match(group.totals, segment) is some(total) { return :add_total(total) }
  if in_container and is_listed(layout.container.holds, segment) { return :add_to_container }
  if stage is :header and is_listed(group.header, segment) { return :add_to_header }
  if stage is :header and is_listed(group.omit_from_header, segment) { return :omit_from_header }
  if is_listed(group.omit_from_totals, segment) { return :omit_from_totals }
  fail misplaced(group, segment)
}

fn misplaced(group: Group, segment: Segment) -> Damage {
  Damage { place: segment.place, reason: :misplaced(group.name) }
}

fn is_listed(patterns: [Pattern], segment: Segment) -> Bool {
  first_match(patterns, segment) is not none
}
