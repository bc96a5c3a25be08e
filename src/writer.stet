// Builds the output. It holds each group's header back until a container beneath it is written, and
// counts what it writes, so that trailers are made from the output and never from the input.
import ./delimiters { plain_text_is_one_value }
import ./layout
import ./pattern { Name, Pattern }
import ./segment { Segment }
import ./weight { Reading }
import ./written {
  Entry, Role, are_headers, is_container, is_run, is_trailer, is_unweighed, lacks_a_weight,
  names_its_unit, states, weight_of,
}

// What's been written of one group, starting with its opening segment.
data Tally { segments: Int, children: Int = 0, containers: Int = 0, weight: Reading = :exact(0) }

fn Tally.count(edit self, depth: Size, entry: Entry) {
  @segments += 1
  if entry.opens_at(depth + 1) { @children += 1 }
  if entry.role is :opens_container(_, added) {
    @containers += 1
    @weight.add(added)
  }
}

// The open groups, from the outermost, are those that have begun and then those that are waiting.
pub type Writer {
  begun: List<Tally> = [],
  pub readonly waiting: List<List<Segment>> = [],  // Each group's header, from its opening segment.
  pub readonly ready: List<Entry> = [],
  pub readonly taken: ProofOnly<List<Entry>> = proof_only([]),
}
  // The numbers that go into a group's trailers always match what's been written of it.
  claim every depth, tally in @begun { is_tally_of(tally, depth, @taken + @ready) }
  claim every header in @waiting { not header.is_empty() }

spec fn is_tally_of(tally: Tally, depth: Int, written: [Entry]) -> Bool {
  if not (1 <= tally.segments <= written.size) { return false }
  group = written[written.size - tally.segments..]
  group[0].role is :opens_group(own)
    and own == depth
    and group.count(entry => entry.opens_at(depth)) == 1
    and tally.children == group.count(entry => entry.opens_at(depth + 1))
    and tally.containers == group.count(entry => entry.role is :opens_container(_, _))
    and match tally.weight {
      :exact(total) => total == group.sum(entry => weight_of(entry))
        and not group.any(entry => is_unweighed(entry))
      :unreadable(_) =>
        group.any(entry => entry.role is :opens_container(_, added) and added == tally.weight)
    }
}

pub fn Writer.new() -> Writer {
  claim result.depth() == 0 and result.taken.is_empty() and result.ready.is_empty()

  Writer {}
}

// How many groups are open.
pub fn Writer.depth(self) -> Int { @begun.size + @waiting.size }

// What's been written since the writer was `before`.
pub spec fn Writer.added_since(self, before: Writer) -> [Entry] {
  if before.ready.size <= @ready.size { @ready[before.ready.size..] } else { [] }
}

// True if nothing that had been written by `before` has changed.
pub spec fn Writer.continues(self, before: Writer) -> Bool {
  @taken == before.taken and @ready == before.ready + @added_since(before)
}

// Removes and returns what's been written since the last call.
pub fn Writer.take_ready(edit self) -> List<Entry> {
  claim result == old @ready and @ready.is_empty() and @taken == old @taken + result
  claim @waiting == old @waiting and @depth() == (old self).depth()

  @taken = proof_only(@taken + @ready)
  replace(edit @ready, [])
}

pub fn Writer.open_group(edit self, take opener: Segment) {
  claim @ready == old @ready and @waiting == old @waiting + [[old opener]]
  claim @taken == old @taken and @depth() == (old self).depth() + 1

  @waiting.push([opener])
}

pub fn Writer.add_to_header(edit self, take segment: Segment) {
  claim @ready == old @ready and @taken == old @taken and @depth() == (old self).depth()
  claim (old @waiting).last() is some(header)
    and @waiting == (old @waiting)[..(old @waiting).size - 1] + [header + [old segment]]

  if @waiting.is_empty() { panic("a header ends before its group's first container") }
  @waiting[@waiting.size - 1].push(segment)
}

// Writes a container, after any headers that were waiting for one. It's weighed here, by what's
// written of it, so a total tells nothing about what was left out.
pub fn Writer.add_container(edit self, rules: layout.Container, take segments: List<Segment>) {
  claim if (old segments).is_empty() { @ready == old @ready and @waiting == old @waiting }
  claim if not (old segments).is_empty() { @waiting.is_empty() }
  claim @continues(old self) and @depth() == (old self).depth()
  claim is_container(@added_since(old self), old @waiting, @depth(), rules, old segments)

  if segments.is_empty() { return }
  reading = weight.of_container(rules, segments)
  @begin_groups()
  @write_run(segments, :opens_container(@begun.size, reading))
}

fn Writer.begin_groups(edit self) {
  claim @continues(old self) and @waiting.is_empty() and @depth() == (old self).depth()
  claim are_headers(@added_since(old self), old @waiting, @depth())

  for header in replace(edit @waiting, []) { @write_run(header, :opens_group(@begun.size)) }
}

// Writes a header or a container. A header's group begins with its first segment.
fn Writer.write_run(edit self, take segments: List<Segment>, role: Role) {
  proved require not segments.is_empty()
  proved require role is :opens_group(depth) | :opens_container(depth, _) and depth == @begun.size
  claim @continues(old self) and @waiting == old @waiting
  claim is_run(@added_since(old self), old segments) and @added_since(old self)[0].role == role
  claim @begun.size == old @begun.size + if role is :opens_group(_) { 1 } else { 0 }

  for index, segment in take segments {
    invariant @ready.size == old @ready.size + index
    invariant index == 0
      or (is_run(@added_since(old self), (old segments)[..index])
        and @added_since(old self)[0].role == role)
    invariant @begun.size
      == old @begun.size + if index > 0 and role is :opens_group(_) { 1 } else { 0 }

    @write(segment, if index == 0 { role } else { :plain })
    if index == 0 and role is :opens_group(_) { @begun.push(Tally { segments: 1 }) }
  }
}

// Recomputes one of the innermost group's totals, unless nothing in that group survived.
pub fn Writer.add_total(edit self, rules: layout.Container, pattern: Pattern, source: Segment) {
  proved require source.is_whole()
  claim fails == (old self).cannot_total(pattern)
  claim if succeeds {
    wrote_trailer_if_begun(old self, self, rules, pattern, source)
  }

  claim @waiting == old @waiting and @depth() == (old self).depth()

  if @waiting.is_empty() { @write_trailer(rules, pattern, source) }
}

// Closes the innermost group, or forgets it if nothing in it survived.
pub fn Writer.close_group(edit self, rules: layout.Container, pattern: Pattern, source: Segment) {
  proved require source.is_whole()
  claim fails == (old self).cannot_total(pattern)
  claim if succeeds {
    wrote_trailer_if_begun(old self, self, rules, pattern, source)
  }

  claim @waiting == (old @waiting)[..max((old @waiting).size - 1, 0)]
  claim if succeeds { @depth() == (old self).depth() - 1 }

  if @waiting.pop() is not none { return }
  @write_trailer(rules, pattern, source)
  _ = @begun.pop()
}

// True if this trailer would be written, with a total that includes a weight that can't be read.
// That's the only reason for which the writer refuses anything.
spec fn Writer.cannot_total(self, pattern: Pattern) -> Bool {
  @waiting.is_empty() and lacks_a_weight(pattern, @taken + @ready, @begun.size - 1)
}

spec fn wrote_trailer_if_begun(
  before: Writer,
  after: Writer,
  rules: layout.Container,
  pattern: Pattern,
  source: Segment,
) -> Bool {
  added = after.added_since(before)
  after.continues(before)
    and if before.waiting.is_empty() {
      is_trailer(added, rules, pattern, source, before.taken + before.ready, before.begun.size - 1)
    } else {
      added.is_empty()
    }
}

fn Writer.write_trailer(edit self, rules: layout.Container, pattern: Pattern, source: Segment) {
  proved require source.is_whole() and @waiting.is_empty()
  claim fails == (old self).cannot_total(pattern)
  claim if succeeds {
    wrote_trailer_if_begun(old self, self, rules, pattern, source)
  }

  claim @waiting == old @waiting and @begun.size == old @begun.size and @begun.size > 0

  tally = @begun.last() else panic("a trailer comes inside a group")
  proof tally_starts_at_latest_opener(tally, @begun.size - 1, @taken + @ready)
  @write(trailer(rules, pattern, source, tally), :plain)
}

proof fn tally_starts_at_latest_opener(tally: Tally, depth: Int, written: [Entry]) {
  require is_tally_of(tally, depth, written)

  claim written.find_last_where(entry => entry.opens_at(depth)) is some(start)
    and start == written.size - tally.segments
}

fn trailer(rules: layout.Container, pattern: Pattern, source: Segment, tally: Tally) -> Segment {
  proved require source.is_whole() and tally.segments >= 0
  proved require tally.children >= 0 and tally.containers >= 0
  spec ticks = if tally.weight is :exact(total) { total } else { 0 }
  claim fails == (pattern.part_named(:weight) is not none and tally.weight is :unreadable(_))
  claim if succeeds {
    pattern.is_rewrite(result, source)
      and names_its_unit(result, rules, pattern, source)
      and states(result, pattern, tally.segments + 1, tally.children, tally.containers, ticks)
  }

  var totals = Map<Name, Text>()
  totals[:segments] = "{tally.segments + 1}"  // A trailer counts itself.
  totals[:children] = "{tally.children}"
  totals[:containers] = "{tally.containers}"
  if pattern.has_name(:weight) {
    totals[:weight] = weight.format(tally.weight.total(), source.delimiters.decimal)
  }

  if pattern.has_name(:unit) {
    unit = rules.total_unit() else panic("the layout's units were checked")
    totals[:unit] = if pattern.has_value(:unit, source) { unit } else { "" }
  }

  prove every _, text in totals { source.delimiters.is_one_value(text.bytes) } by {
    plain_text_is_one_value(source.delimiters, text.bytes)
  }

  pattern.rewrite(source, totals)
}

// All output goes through here.
fn Writer.write(edit self, take segment: Segment, role: Role) {
  proved require match role {
    :plain => true
    :opens_group(depth) | :opens_container(depth, _) => depth == @begun.size
  }

  claim @ready == old @ready + [Entry { segment: old segment, role }]
  claim @begun.size == old @begun.size and @waiting == old @waiting and @taken == old @taken

  entry = Entry { segment, role }
  for depth in 0..@begun.size { @begun[depth].count(depth, entry) }
  @ready.push(entry)
}
