// Builds the output. It holds each group's header back until a container beneath it is written, and
// counts what it writes, so that trailers are made from the output and never from the input.
import ./pattern { Name, Pattern }
import ./segment { Segment }
import ./weight { Millionths }

// A written segment, and what it adds to the totals. The outermost group's depth is 0.
pub data Entry { segment: Segment, role: Role }
pub type Role = plain | opens_group(depth: Size) | opens_container(depth: Size, weight: Millionths)

fn Entry.opens_at(self, depth: Int) -> Bool {
  match @role {
    :plain => false
    :opens_group(own) | :opens_container(own, _) => own == depth
  }
}

// What's been written of one group, starting with its opening segment.
data Tally { segments: Int, children: Int = 0, containers: Int = 0, weight: Millionths = 0 }

fn Tally.count(edit self, depth: Size, entry: Entry) {
  @segments += 1
  if entry.opens_at(depth + 1) { @children += 1 }
  if entry.role is :opens_container(_, added) {
    @containers += 1
    @weight += added
  }
}

type Header { opener: Segment, rest: List<Segment> = [] }

// The open groups, from the outermost, are those that have begun and then those that are waiting.
pub type Writer {
  begun: List<Tally> = [],
  waiting: List<Header> = [],
  ready: List<Entry> = [],
  taken: ProofOnly<List<Entry>> = proof_only([]),
}
  // The numbers that go into a group's trailers always match what's been written of it.
  claim every depth, tally in @begun { is_tally_of(tally, depth, @taken + @ready) }

spec fn is_tally_of(tally: Tally, depth: Int, written: [Entry]) -> Bool {
  if not (1 <= tally.segments <= written.size) { return false }
  group = written[written.size - tally.segments..]
  group[0].role is :opens_group(own)
    and own == depth
    and group.count(entry => entry.opens_at(depth)) == 1
    and tally.children == group.count(entry => entry.opens_at(depth + 1))
    and tally.containers == group.count(entry => entry.role is :opens_container(_, _))
    and tally.weight == group.sum(entry => weight_of(entry))
}

spec fn weight_of(entry: Entry) -> Int {
  if entry.role is :opens_container(_, added) { added } else { 0 }
}

pub fn Writer.new() -> Writer { Writer {} }

// How many groups are open.
pub fn Writer.depth(self) -> Int { @begun.size + @waiting.size }

// Removes and returns what's been written since the last call.
pub fn Writer.take_ready(edit self) -> List<Entry> {
  claim result == old @ready and @ready.is_empty()

  @taken = proof_only(@taken + @ready)
  replace(edit @ready, [])
}

pub fn Writer.open_group(edit self, take opener: Segment) {
  claim @ready == old @ready and @waiting == old @waiting + [Header { opener: old opener }]

  @waiting.push(Header { opener })
}

pub fn Writer.add_to_header(edit self, take segment: Segment) {
  claim @ready == old @ready

  if @waiting.is_empty() { panic("a header ends before its group's first container") }
  @waiting[@waiting.size - 1].rest.push(segment)
}

// Writes a container, after any headers that were waiting for one.
pub fn Writer.add_container(edit self, take segments: List<Segment>, weight: Millionths) {
  claim if (old segments).is_empty() { @ready == old @ready and @waiting == old @waiting }

  if segments.is_empty() { return }
  for header in replace(edit @waiting, []) { @begin_group(header) }
  for index, segment in take segments {
    @write(segment, if index == 0 { :opens_container(@begun.size, weight) } else { :plain })
  }
}

fn Writer.begin_group(edit self, take header: Header) {
  Header { opener, rest } = take header
  @write(opener, :opens_group(@begun.size))
  @begun.push(Tally { segments: 1 })
  for segment in take rest { @write(segment, :plain) }
}

// Recomputes one of the innermost group's totals, unless nothing in that group survived.
pub fn Writer.add_total(edit self, pattern: Pattern, source: Segment) {
  proved require source.is_whole()
  claim wrote_trailer_if_begun(old self, self, pattern, source)

  if @waiting.is_empty() { @write_trailer(pattern, source) }
}

// Closes the innermost group, or forgets it if nothing in it survived.
pub fn Writer.close_group(edit self, pattern: Pattern, source: Segment) {
  proved require source.is_whole()
  claim wrote_trailer_if_begun(old self, self, pattern, source)

  if @waiting.pop() is not none { return }
  @write_trailer(pattern, source)
  _ = @begun.pop()
}

spec fn wrote_trailer_if_begun(
  before: Writer,
  after: Writer,
  pattern: Pattern,
  source: Segment,
) -> Bool {
  if not before.waiting.is_empty() { return after.ready == before.ready }
  before.begun.last() is some(tally)
    and after.ready
      == before.ready + [Entry { segment: trailer(pattern, source, tally), role: :plain }]
}

fn Writer.write_trailer(edit self, pattern: Pattern, source: Segment) {
  proved require source.is_whole()

  tally = @begun.last() else panic("a trailer comes inside a group")
  @write(trailer(pattern, source, tally), :plain)
}

// True if a reader of the trailer finds each of these numbers wherever the pattern names it.
spec fn states(
  written: Segment,
  pattern: Pattern,
  segments: Int,
  children: Int,
  containers: Int,
  millionths: Int,
) -> Bool {
  opaque
  mark = written.delimiters.decimal
  every part in pattern.parts {
    value = written.value_at(part.position)
    match part.value {
      :named(:segments) => value == signed_decimal(segments)
      :named(:children) => value == signed_decimal(children)
      :named(:containers) => value == signed_decimal(containers)
      :named(:weight) =>
        weight.is_number(value, mark) and weight.worth_of(value, mark) == millionths
      else => true
    }
  }
}

fn trailer(pattern: Pattern, source: Segment, tally: Tally) -> Segment {
  proved require source.is_whole() and tally.segments >= 0
  proved require tally.children >= 0 and tally.containers >= 0
  claim pattern.is_rewrite(result, source)
  claim states(result, pattern, tally.segments + 1, tally.children, tally.containers, tally.weight)

  var totals = Map<Name, Text>()
  totals[:segments] = "{tally.segments + 1}"  // A trailer counts itself.
  totals[:children] = "{tally.children}"
  totals[:containers] = "{tally.containers}"
  totals[:weight] = weight.format(tally.weight, source.delimiters.decimal)
  prove every _, text in totals { source.delimiters.is_one_value(text.bytes) } by {
    segment.plain_text_is_one_value(source.delimiters, text.bytes)
  }

  pattern.rewrite(source, totals)
}

// All output goes through here.
fn Writer.write(edit self, take segment: Segment, role: Role) {
  proved require match role {
    :plain => true
    :opens_group(depth) | :opens_container(depth, _) => depth == @begun.size
  }

  claim @ready == old @ready + [Entry { segment: old segment, role }]
  claim @begun.size == old @begun.size and @waiting == old @waiting and @taken == old @taken

  entry = Entry { segment, role }
  for depth in 0..@begun.size { @begun[depth].count(depth, entry) }
  @ready.push(entry)
}
