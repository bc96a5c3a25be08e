// Follows the input through the layout's groups, and passes one line's share of it to the writer.
import ./account {
  Item, Passage, Stage, closed_part, depth_after, input_of, openers_after, output_of, print_of,
  stage_after, text_of, waiting_after,
}
import ./audit { Audit }
import ./container { Doubt, LineCode }
import ./damage { Damage }
import ./layout { Group, Layout }
import ./pattern { Pattern, first_match }
import ./segment { Place, Segment, bytes_of }
import ./splitter { Splitter }
import ./writer { Writer }
import ./written { Entry }

// What a segment is for, given where it comes.
type Step =
  | open_group
  | open_container
  | add_to_container
  | add_to_header
  | omit_from_header
  | add_total(read Pattern)
  | omit_from_totals
  | close_group(read Pattern)

// Something that the operator should know, and that the share doesn't show.
pub data Warning { place: Place, concern: Concern }
pub type Concern = unclear_owner(Doubt) | miscounted

pub fn Concern.message(self) -> Text {
  match self {
    :unclear_owner(doubt) => "the box is treated as another line's, since {doubt.message}"
    :miscounted => "the trailer's segment count is wrong, so the input may be damaged"
  }
}

pub type Filter {
  layout: read Layout,
  codes: [LineCode],
  splitter: Splitter,
  stage: Stage = :body,
  audit: Audit,
  container: List<Segment> = [],  // This is empty unless a container is open.
  writer: Writer,
  withheld: List<u8> = [],  // The open batch's share so far.
  account: ProofOnly<List<Item>> = proof_only([]),
}

// True if everything that's been written is what's right for the input so far.
spec fn Filter.is_sound(self) -> Bool {
  @is_in_step() and @audit.openers() == openers_after(@account)
}

spec fn Filter.is_in_step(self) -> Bool {
  if not @is_accounted_for() { return false }
  if @container.is_empty() {
    return @stage == stage_after(@account) and not account.ends_in_container(@account)
  }

  @stage is :body
    and account.is_one_box(@layout, @container)
    and @writer.depth() == @layout.groups.size
    and stage_after(@account) is not :totals
}

spec fn Filter.is_accounted_for(self) -> Bool {
  account.is_right(@layout, @codes, @account)
    and @writer.taken + @writer.ready == output_of(@account)
    and @writer.waiting == waiting_after(@account)
    and @writer.depth() == depth_after(@account)
    and 0 <= @writer.depth() <= @layout.groups.size
}

// The bytes that have been fed in: those accounted for, the open container, and the held segment.
pub spec fn Filter.input(self) -> [u8] {
  text_of(input_of(@account) + @container) + bytes_of(@splitter.held)
}

// The bytes that have been returned: the share of each batch that has closed, and none of an open
// one.
pub spec fn Filter.output(self) -> [u8] { print_of(output_of(closed_part(@account))) }

spec fn Filter.has_rules_of(self, before: Filter) -> Bool {
  identical(@layout, before.layout) and @codes == before.codes
}

// True between calls, when all that's been written has been returned or is withheld. A refusal can
// leave this false, so callers have to prove that they don't go on after one.
pub spec fn Filter.is_ready(self) -> Bool {
  @is_sound() and @writer.ready.is_empty() and print_of(@writer.taken) == @output() + @withheld
}

pub fn Filter.new(layout: Layout, codes: [LineCode]) -> Filter {
  claim result.is_ready() and result.input().is_empty() and result.output().is_empty()
  claim identical(result.layout, layout) and result.codes == codes

  Filter { layout, codes, splitter: Splitter(layout.delimiters), audit: Audit(), writer: Writer() }
}

// Reads the next piece of input, which may end anywhere, and returns the share of each batch that
// it completes.
pub fn Filter.feed(edit self, input: [u8], warn: fn(Warning)) -> List<u8> {
  proved require @is_ready()
  claim if succeeds { @is_ready() and @has_rules_of(old self) }
  claim if succeeds { @input() == (old self).input() + input }
  claim if succeeds { @output() == (old self).output() + result }

  var share = List<u8>()
  for at, byte in input {
    invariant @is_ready() and @has_rules_of(old self)
    invariant @input() == (old self).input() + input[..at]
    invariant @output() == (old self).output() + share  // An open batch adds nothing yet.

    if @splitter.ends_before(byte) { share.append(@advance(@splitter.take_segment(), warn)) }
    @splitter.push(byte)
  }

  share
}

// Returns the end of the share.
pub fn Filter.finish(edit self, warn: fn(Warning)) -> List<u8> {
  proved require @is_ready()
  claim if succeeds { @is_ready() and @has_rules_of(old self) }
  claim if succeeds { @input() == (old self).input() }
  claim if succeeds { @output() == (old self).output() + result }

  // All of the input is accounted for, and every group is closed. There was a batch, since a right
  // account can begin with nothing else.
  claim if succeeds {
    not @account.is_empty()
      and depth_after(@account) == 0
      and @container.is_empty()
      and bytes_of(@splitter.held).is_empty()
  }

  place = @splitter.held.place
  last = @splitter.finish() else fail Damage { place, reason: :empty(@layout.groups[0].name) }
  share = @advance(last, warn)
  if @writer.depth() > 0 {
    fail Damage { place, reason: :no_trailer(@layout.groups[@writer.depth() - 1].name) }
  }

  share
}

// Accepts a segment, and returns its batch's share if it's the last. The share waits until then,
// since a trailer can be the first sign that another line's cargo has run into one of our boxes.
fn Filter.advance(edit self, take segment: Segment, warn: fn(Warning)) -> List<u8> {
  proved require @is_ready() and segment.is_whole() and bytes_of(@splitter.held).is_empty()
  claim if succeeds { @is_ready() and @has_rules_of(old self) }
  claim if succeeds { @input() == (old self).input() + bytes_of(old segment) }
  claim if succeeds { bytes_of(@splitter.held).is_empty() }
  claim if succeeds { @output() == (old self).output() + result }

  @accept(segment, warn)
  @withheld.append(printed(@writer.take_ready()))
  if @writer.depth() == 0 { replace(edit @withheld, []) } else { [] }
}

fn printed(entries: [Entry]) -> List<u8> {
  claim result == print_of(entries)

  var bytes = List<u8>()
  for entry in entries { bytes.extend(entry.segment.bytes()) }
  bytes
}

fn Filter.accept(edit self, take segment: Segment, warn: fn(Warning)) {
  proved require @is_sound() and segment.is_whole() and bytes_of(@splitter.held).is_empty()
  claim if succeeds {
    @is_sound() and @has_rules_of(old self) and @writer.taken == old @writer.taken
  }

  claim if succeeds { @input() == (old self).input() + bytes_of(old segment) }
  claim if succeeds {
    bytes_of(@splitter.held).is_empty() and @withheld == old @withheld
  }

  claim if succeeds and @writer.depth() > 0 { closed_part(@account) == closed_part(old @account) }

  // These come first, so that a container isn't written if what ends it is damage.
  step = step_for(@layout, @writer.depth(), @stage, not @container.is_empty(), segment)
  is_counted_right = @check_trailers(step, segment)
  if step is not :add_to_container { @settle_container(warn) }
  if not is_counted_right { warn(Warning { place: segment.place, concern: :miscounted }) }

  @stage = match step {
    :open_group | :add_to_header | :omit_from_header => :header
    :open_container | :add_to_container | :close_group(_) => :body
    :add_total(_) | :omit_from_totals => :totals
  }

  spec before = @writer
  spec passage = passage_for(step, segment)
  spec earlier = @account
  match step {
    :open_group => @writer.open_group(segment)
    :open_container | :add_to_container => {
      @container.push(segment)
      return
    }
    :add_to_header => @writer.add_to_header(segment)
    :add_total(total) => @writer.add_total(@layout.container, total, segment)
    :omit_from_header | :omit_from_totals => {}
    :close_group(closer) => {
      @writer.close_group(@layout.container, closer, segment)
      if @writer.depth() == 0 { @splitter.expect_batch(@layout.delimiters) }
    }
  }

  spec item = Item { passage, output: @writer.added_since(before) }
  prove account.is_allowed(@layout, earlier, passage)
  prove account.is_written_right(@layout, @codes, earlier, item)
  @account = proof_only(@account + [item])
}

spec fn passage_for(step: Step, segment: Segment) -> Passage {
  match step {
    :open_group => :opener(segment)
    :add_to_header => :header(segment)
    :omit_from_header => :omitted_header(segment)
    :add_total(_) => :total(segment)
    :omit_from_totals => :omitted_total(segment)
    :close_group(_) => :closer(segment)
    :open_container | :add_to_container => :container([segment], [])
  }
}

// Refuses a trailer that shows a loss. Returns false for any other whose segment count is wrong.
fn Filter.check_trailers(edit self, step: Step, segment: Segment) -> Bool {
  is_right =
    step is not (:add_total(pattern) | :close_group(pattern)) or @audit.check(pattern, segment)
  match step {
    :open_group => @audit.open_group(segment)
    :open_container => @audit.open_container()
    :close_group(_) => @audit.close_group(@layout.groups[@writer.depth() - 1], segment)
    else => {}
  }

  is_right
}

fn Filter.settle_container(edit self, warn: fn(Warning)) {
  proved require @is_in_step()
  claim if succeeds {
    @is_accounted_for()
      and openers_after(@account) == openers_after(old @account)
      and @has_rules_of(old self)
      and @container.is_empty()
      and input_of(@account) == input_of(old @account) + old @container
      and stage_after(@account) == old @stage
      and account.ends_in_container(@account) == not (old @container).is_empty()
  }

  claim @writer.taken == old @writer.taken and @writer.depth() == (old @writer).depth()

  place = @container.first()?.place else return
  share = container.share(@layout.container, @codes, replace(edit @container, []))
  if share.ownership is :unclear(doubt) { warn(Warning { place, concern: :unclear_owner(doubt) }) }
  spec passage = Passage.container(old @container, share.segments)
  @writer.add_container(@layout.container, take share.segments)
  spec item = Item { passage, output: @writer.added_since(old @writer) }
  prove account.is_allowed(@layout, @account, passage)
  prove account.is_written_right(@layout, @codes, @account, item)
  @account = proof_only(@account + [item])
}

// Segments that shape a group are tried first, so `holds` can list LOC though LOC+147 opens the
// next container. A segment that the layout doesn't expect is refused, since it may be a damaged
// opener, and what follows it may be another line's.
fn step_for(
  layout: Layout,
  depth: Int,
  stage: Stage,
  in_container: Bool,
  segment: Segment,
) -> Step {
  if depth == 0 {
    if layout.groups[0].opens.matches(segment) { return :open_group }
    fail Damage { place: segment.place, reason: :outside(layout.groups[0].name) }
  }

  group = layout.groups[depth - 1]
  child = layout.groups.get(depth)
  if (child?.opens else layout.container.opens).matches(segment) {
    if stage is :totals { fail misplaced(group, segment) }  // The totals would be wrong.
    return if child is none { :open_container } else { :open_group }
  }

  if group.closes.matches(segment) { return :close_group(group.closes) }
  if first_match(group.totals, segment) is some(total) { return :add_total(total) }
  if in_container and is_listed(layout.container.holds, segment) { return :add_to_container }
  if stage is :header and is_listed(group.header, segment) { return :add_to_header }
  if stage is :header and is_listed(group.omit_from_header, segment) { return :omit_from_header }
  if is_listed(group.omit_from_totals, segment) { return :omit_from_totals }
  fail misplaced(group, segment)
}

fn misplaced(group: Group, segment: Segment) -> Damage {
  Damage { place: segment.place, reason: :misplaced(group.name) }
}

fn is_listed(patterns: [Pattern], segment: Segment) -> Bool {
  first_match(patterns, segment) is not none
}
