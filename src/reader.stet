// Follows the input through the layout's groups, and cuts it into passages. Nothing here depends on
// whose share is wanted.
import ./account {
  Stage, depth_after, ends_in_container, input_of, may_follow, segments_of, stage_after, text_of,
}
import ./audit { Audit }
import ./container { names_an_owner }
import ./damage { Damage }
import ./layout { Group, Layout }
import ./owner { matches_owner }
import ./passage { Passage, Trailer }
import ./pattern { Pattern, first_match }
import ./place { Place }
import ./segment { Segment, bytes_of }
import ./splitter { Splitter }

// What a segment is, given where it comes: part of a container, or else a passage by itself.
type Step = open_container(Segment) | add_to_container(Segment) | pass(Passage)

// What has arrived of a container. Each one gets a new record, so nothing carries over.
type OpenContainer {
  segments: List<Segment> = [],  // This is empty between containers.
  has_owner: Bool = false,       // This is kept only if the layout has after_owner.
}

spec fn OpenContainer.knows_its_owner(self, rules: layout.Container) -> Bool {
  rules.after_owner is none
    or @has_owner == any segment in @segments { names_an_owner(rules, segment) }
}

pub type Reader {
  pub readonly layout: read Layout,
  splitter: Splitter,
  stage: Stage = :body,
  audit: Audit,
  last_place: Place = Place {},
  container: OpenContainer = OpenContainer {},
  pub readonly passages: ProofOnly<List<Passage>> = proof_only([]),  // All that it has returned.
}

// True between calls. A refusal can leave this false.
pub spec fn Reader.is_ready(self) -> Bool {
  @audit.is_of(@passages)
    and @depth() == depth_after(@passages)
    and @depth() <= @layout.groups.size
    and (@depth() > 0 or @stage is :body)
    and @is_in_step()
}

spec fn Reader.is_in_step(self) -> Bool {
  if @container.segments.is_empty() {
    return not @container.has_owner
      and @stage == stage_after(@passages)
      and not ends_in_container(@passages)
  }

  @stage is :body
    and account.is_one_box(@layout, @container.segments)
    and @container.knows_its_owner(@layout.container)
    and depth_after(@passages) == @layout.groups.size
    and stage_after(@passages) is not :totals
}

// The bytes that have been fed in: the passages, the open container, and the held segment.
pub spec fn Reader.input(self) -> [u8] {
  text_of(input_of(@passages) + @container.segments) + bytes_of(@splitter.held)
}

// True if the reader has gone on from `before` by these passages, each of which has its place.
pub spec fn Reader.has_read(self, before: Reader, passages: [Passage]) -> Bool {
  @is_ready()
    and identical(@layout, before.layout)
    and @passages == before.passages + passages
    and may_follow(@layout, before.passages, passages)
    and is_one_step(passages)
}

// A segment can complete the container before it, and then itself.
pub spec fn is_one_step(passages: [Passage]) -> Bool {
  passages.size <= 1 or (passages.size == 2 and passages[0] is :container(_))
}

pub spec fn Reader.has_whole_segment(self) -> Bool { @splitter.is_complete() }

// True if all of the input is in the passages, and every group is closed. There was a batch, since
// the passages can begin with nothing else.
pub spec fn Reader.is_finished(self) -> Bool {
  not @passages.is_empty()
    and depth_after(@passages) == 0
    and @container.segments.is_empty()
    and bytes_of(@splitter.held).is_empty()
}

pub fn Reader.new(layout: Layout) -> Reader {
  claim result.is_ready() and result.input().is_empty() and result.passages.is_empty()
  claim identical(result.layout, layout)

  Reader { layout, splitter: Splitter(layout.delimiters), audit: Audit() }
}

// How many groups are open.
fn Reader.depth(self) -> Int { @audit.depth() }

// True if `byte` begins a new segment, so that `take_passages` has to come before it's pushed.
pub fn Reader.ends_before(self, byte: u8) -> Bool { @splitter.ends_before(byte) }

// This runs for every byte. Unless it's inlined, with the splitter's part, a run takes 15% longer.
pub inline fn Reader.push(edit self, byte: u8) {
  proved require @is_ready()
  claim if succeeds {
    @has_read(old self, []) and @input() == (old self).input() + [byte]
  }

  @splitter.push(byte)
}

// Returns the passages that the held segment completes.
pub fn Reader.take_passages(edit self) -> List<Passage> {
  proved require @is_ready() and @has_whole_segment()
  claim if succeeds {
    @has_read(old self, result) and @input() == (old self).input()
  }

  @accept(@splitter.take_segment())
}

// Returns the passages that the input's last segment completes.
pub fn Reader.finish(edit self) -> List<Passage> {
  proved require @is_ready()
  claim if succeeds {
    @has_read(old self, result) and @input() == (old self).input()
  }

  claim if succeeds and depth_after(@passages) == 0 { @is_finished() }

  place = @splitter.held.place
  last = @splitter.finish() else fail Damage { place, reason: :empty(@layout.groups[0].name) }
  @accept(last)
}

// Refuses input that has ended inside a group.
pub fn Reader.check_closed(self) {
  proved require @is_ready()
  claim succeeds == (depth_after(@passages) == 0)

  if @depth() > 0 {
    fail Damage { place: @last_place, reason: :no_trailer(@layout.groups[@depth() - 1].name) }
  }
}

fn Reader.accept(edit self, take segment: Segment) -> List<Passage> {
  proved require @is_ready() and segment.is_whole() and bytes_of(@splitter.held).is_empty()
  claim if succeeds {
    @has_read(old self, result) and bytes_of(@splitter.held).is_empty()
  }

  claim if succeeds { @input() == (old self).input() + bytes_of(old segment) }
  claim if succeeds { not (result.is_empty() and @container.segments.is_empty()) }

  @last_place = segment.place
  in_container = not @container.segments.is_empty()
  step = step_for(@layout, @depth(), @stage, in_container, segment)
  var passages = List<Passage>()
  if in_container and step is not :add_to_container(_) {
    closed = replace(edit @container, OpenContainer {})
    @pass(:container(take closed.segments), edit passages)
  }

  match take step {
    :open_container(held) | :add_to_container(held) => {
      @stage = :body
      @container.add(@layout.container, held)
    }
    :pass(passage) => @pass(passage, edit passages)
  }

  prove input_of(@passages) + @container.segments
    == input_of(old @passages) + old @container.segments + [old segment]
  if @depth() == 0 { @splitter.expect_batch(@layout.delimiters) }
  passages
}

// Adds the container's next segment, but refuses one that follows an owner if the layout doesn't
// allow that. It may be the next box's cargo, or a remark about the whole voyage.
fn OpenContainer.add(edit self, rules: layout.Container, take segment: Segment) {
  if rules.after_owner is some(allowed) {
    if not @has_owner {
      @has_owner = rules.owner.any(owner => matches_owner(owner, segment))
    } else if not is_listed(allowed, segment) {
      fail Damage { place: segment.place, reason: :after_owner }
    }
  }

  @segments.push(segment)
}

// Adds a passage to those that will be returned, unless the audit refuses it.
fn Reader.pass(edit self, take passage: Passage, edit passages: List<Passage>) {
  proved require @audit.is_of(@passages)
  claim if succeeds {
    input_of(@passages) == input_of(old @passages) + segments_of(old passage)
  }

  @audit.add(@layout, edit passage, @passages)
  @stage = match passage {
    :opener(_) | :header(_) | :omitted_header(_) => :header
    :container(_) | :closer(_) => :body
    :total(_) | :omitted_total(_) => :totals
  }

  @passages = proof_only(@passages + [passage])
  passages.push(passage)
}

// Segments that shape a group are tried first, so `holds` can list LOC though LOC+147 opens the
// next container. A segment that the layout doesn't expect is refused, since it may be a damaged
// opener, and what follows it may be another line's.
fn step_for(
  layout: Layout,
  depth: Int,
  stage: Stage,
  in_container: Bool,
  take segment: Segment,
) -> Step {
  if depth == 0 {
    if layout.groups[0].opens.matches(segment) { return :pass(:opener(segment)) }
    fail Damage { place: segment.place, reason: :outside(layout.groups[0].name) }
  }

  group = layout.groups[depth - 1]
  child = layout.groups.get(depth)
  if (child?.opens else layout.container.opens).matches(segment) {
    if stage is :totals { fail misplaced(group, segment) }  // The totals would be wrong.
    return if child is none { :open_container(segment) } else { :pass(:opener(segment)) }
  }

  if group.closes.matches(segment) {
    return :pass(:closer(Trailer { segment, pattern: group.closes }))
  }

  if first_match(group.totals, segment) is some(pattern) {
    return :pass(:total(Trailer { segment, pattern }))
  }

  if in_container and is_listed(layout.container.holds, segment) {
    return :add_to_container(segment)
  }

  if stage is :header {
    if is_listed(group.header, segment) { return :pass(:header(segment)) }
    if is_listed(group.omit_from_header, segment) { return :pass(:omitted_header(segment)) }
  }

  if is_listed(group.omit_from_totals, segment) { return :pass(:omitted_total(segment)) }
  fail misplaced(group, segment)
}

fn misplaced(group: Group, segment: Segment) -> Damage {
  Damage { place: segment.place, reason: :misplaced(group.name) }
}

fn is_listed(patterns: [Pattern], segment: Segment) -> Bool {
  first_match(patterns, segment) is not none
}
