// Builds the output. It holds each group's header back until a container beneath it is written, and
// counts what it writes, so that trailers are made from the output and never from the input.
import ./pattern { Name, Pattern }
import ./segment { Segment }
import ./weight { Millionths }

// A written segment, and what it adds to the totals. The outermost group's depth is 0.
pub data Entry { segment: Segment, role: Role }
pub type Role = plain | opens_group(depth: Size) | opens_container(depth: Size, weight: Millionths)

fn Entry.opens_at(self, depth: Int) -> Bool {
  match @role {
    :plain => false
    :opens_group(own) | :opens_container(own, _) => own == depth
  }
}

// What's been written of one group, starting with its opening segment.
data Tally { segments: Int = 0, children: Int = 0, containers: Int = 0, weight: Millionths = 0 }

fn Tally.count(edit self, depth: Size, entry: Entry) {
  @segments += 1
  if entry.opens_at(depth + 1) { @children += 1 }
  if entry.role is :opens_container(_, added) {
    @containers += 1
    @weight += added
  }
}

type Header { opener: Segment, rest: List<Segment> = [] }

// The open groups, from the outermost, are those that have begun and then those that are waiting.
pub type Writer { begun: List<Tally> = [], waiting: List<Header> = [], ready: List<Entry> = [] }

pub fn Writer.new() -> Writer { Writer {} }

// How many groups are open.
pub fn Writer.depth(self) -> Int { @begun.size + @waiting.size }

// Removes and returns what's been written since the last call.
pub fn Writer.take_ready(edit self) -> List<Entry> { replace(edit @ready, []) }

pub fn Writer.open_group(edit self, take opener: Segment) { @waiting.push(Header { opener }) }

pub fn Writer.add_to_header(edit self, take segment: Segment) {
  if @waiting.is_empty() { panic("a header ends before its group's first container") }
  @waiting[@waiting.size - 1].rest.push(segment)
}

// Writes a container, after any headers that were waiting for one.
pub fn Writer.add_container(edit self, take segments: List<Segment>, weight: Millionths) {
  if segments.is_empty() { return }
  for header in replace(edit @waiting, []) { @begin_group(header) }
  for index, segment in take segments {
    @write(segment, if index == 0 { :opens_container(@begun.size, weight) } else { :plain })
  }
}

fn Writer.begin_group(edit self, take header: Header) {
  Header { opener, rest } = take header
  depth = @begun.size
  @begun.push(Tally {})
  @write(opener, :opens_group(depth))
  for segment in take rest { @write(segment, :plain) }
}

// Recomputes one of the innermost group's totals, unless nothing in that group survived.
pub fn Writer.add_total(edit self, pattern: Pattern, source: Segment) {
  if @waiting.is_empty() { @write_trailer(pattern, source) }
}

// Closes the innermost group, or forgets it if nothing in it survived.
pub fn Writer.close_group(edit self, pattern: Pattern, source: Segment) {
  if @waiting.pop() is not none { return }
  @write_trailer(pattern, source)
  _ = @begun.pop()
}

fn Writer.write_trailer(edit self, pattern: Pattern, source: Segment) {
  tally = @begun.last() else panic("a trailer comes inside a group")
  @write(trailer(pattern, source, tally), :plain)
}

fn trailer(pattern: Pattern, source: Segment, tally: Tally) -> Segment {
  var totals = Map<Name, Text>()
  totals[:segments] = "{tally.segments + 1}"  // A trailer counts itself.
  totals[:children] = "{tally.children}"
  totals[:containers] = "{tally.containers}"
  totals[:weight] = weight.format(tally.weight, source.delimiters.decimal)
  pattern.rewrite(source, totals)
}

// All output goes through here.
fn Writer.write(edit self, take segment: Segment, role: Role) {
  entry = Entry { segment, role }
  for depth in 0..@begun.size { @begun[depth].count(depth, entry) }
  @ready.push(entry)
}
