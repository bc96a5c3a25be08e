// Passes one line's share of the input to the writer, and returns it a batch at a time.
import ./account {
  Item, closed_part, depth_after, is_allowed, may_follow, output_of, passages_of, print_of,
  waiting_after,
}
import ./container { Doubt, LineCode }
import ./layout { Layout }
import ./pattern { first_match }
import ./reader { Passage, Reader }
import ./segment { Place, Segment }
import ./writer { Writer }
import ./written { Entry }

// Something that the operator should know, and that the share doesn't show.
pub data Warning { place: Place, concern: Concern }
pub type Concern = unclear_owner(Doubt) | miscounted

pub fn Concern.message(self) -> Text {
  match self {
    :unclear_owner(doubt) => "the box is treated as another line's, since {doubt.message}"
    :miscounted => "the trailer's segment count is wrong, so the input may be damaged"
  }
}

pub type Filter {
  layout: read Layout,
  codes: [LineCode],
  reader: Reader,
  writer: Writer,
  withheld: List<u8> = [],  // The open batch's share so far.
  account: ProofOnly<List<Item>> = proof_only([]),
}

// True if everything that's been written is what's right for the passages so far.
spec fn Filter.is_accounted_for(self) -> Bool {
  account.is_right(@layout, @codes, @account)
    and @writer.taken + @writer.ready == output_of(@account)
    and @writer.waiting == waiting_after(@account)
    and @writer.depth() == depth_after(passages_of(@account))
}

// The bytes that have been fed in.
pub spec fn Filter.input(self) -> [u8] { @reader.input() }

// The bytes that have been returned: the share of each batch that has closed, and none of an open
// one.
pub spec fn Filter.output(self) -> [u8] { print_of(output_of(closed_part(@account))) }

spec fn Filter.has_rules_of(self, before: Filter) -> Bool {
  identical(@layout, before.layout) and @codes == before.codes
}

// True if all that's been written is right, and has been returned or is withheld.
spec fn Filter.is_sound(self) -> Bool {
  @is_accounted_for()
    and @writer.ready.is_empty()
    and print_of(@writer.taken) == @output() + @withheld
}

// True between calls, when the account has all that's been read. A refusal can leave this false, so
// callers have to prove that they don't go on after one.
pub spec fn Filter.is_ready(self) -> Bool {
  @is_sound()
    and @reader.is_ready()
    and identical(@reader.layout, @layout)
    and passages_of(@account) == @reader.passages
}

pub fn Filter.new(layout: Layout, codes: [LineCode]) -> Filter {
  claim result.is_ready() and result.input().is_empty() and result.output().is_empty()
  claim identical(result.layout, layout) and result.codes == codes

  Filter { layout, codes, reader: Reader(layout), writer: Writer() }
}

// Reads the next piece of input, which may end anywhere, and returns the share of each batch that
// it completes.
pub fn Filter.feed(edit self, input: [u8], warn: fn(Warning)) -> List<u8> {
  proved require @is_ready()
  claim if succeeds { @is_ready() and @has_rules_of(old self) }
  claim if succeeds { @input() == (old self).input() + input }
  claim if succeeds { @output() == (old self).output() + result }

  var share = List<u8>()
  for at, byte in input {
    invariant @is_ready() and @has_rules_of(old self)
    invariant @input() == (old self).input() + input[..at]
    invariant @output() == (old self).output() + share  // An open batch adds nothing yet.

    if @reader.ends_before(byte) { share.append(@advance(@reader.take_passages(), warn)) }
    @reader.push(byte)
  }

  share
}

// Returns the end of the share.
pub fn Filter.finish(edit self, warn: fn(Warning)) -> List<u8> {
  proved require @is_ready()
  claim if succeeds { @is_ready() and @has_rules_of(old self) }
  claim if succeeds { @input() == (old self).input() }
  claim if succeeds { @output() == (old self).output() + result }
  claim if succeeds { @reader.is_finished() }

  share = @advance(@reader.finish(), warn)
  @reader.check_closed()
  share
}

// Writes the passages, and returns a batch's share if they end one. The share waits until then,
// since a trailer can be the first sign that another line's cargo has run into one of our boxes.
fn Filter.advance(edit self, take passages: List<Passage>, warn: fn(Warning)) -> List<u8> {
  proved require @is_sound() and may_follow(@layout, passages_of(@account), passages)
  claim if succeeds { @is_sound() and @has_rules_of(old self) }
  claim if succeeds {
    passages_of(@account) == passages_of(old @account) + old passages
  }

  claim if succeeds { @output() == (old self).output() + result }
  claim identical(@reader, old @reader)

  for passage in take passages { @accept(passage, warn) }
  @withheld.append(printed(@writer.take_ready()))
  if @writer.depth() == 0 { replace(edit @withheld, []) } else { [] }
}

fn printed(entries: [Entry]) -> List<u8> {
  claim result == print_of(entries)

  var bytes = List<u8>()
  for entry in entries { bytes.extend(entry.segment.bytes()) }
  bytes
}

fn Filter.accept(edit self, take passage: Passage, warn: fn(Warning)) {
  proved require @is_accounted_for() and is_allowed(@layout, passages_of(@account), passage)
  claim if succeeds { @is_accounted_for() and @writer.taken == old @writer.taken }
  claim if succeeds {
    passages_of(@account) == passages_of(old @account) + [old passage]
  }

  rules = @layout.container
  spec var shown: List<Segment> = []
  match take passage {
    :container(segments) => {
      place = segments[0].place
      share = container.share(rules, @codes, segments)
      if share.ownership is :unclear(doubt) {
        warn(Warning { place, concern: :unclear_owner(doubt) })
      }

      spec shown = share.segments
      @writer.add_container(rules, take share.segments)
    }
    :opener(segment) => @writer.open_group(segment)
    :header(segment) => @writer.add_to_header(segment)
    :omitted_header(_) | :omitted_total(_) => {}
    :total(segment) => {
      total = first_match(@layout.groups[@writer.depth() - 1].totals, segment)
        else panic("the reader found this total")
      @writer.add_total(rules, total, segment)
    }
    :closer(segment, is_miscounted) => {
      if is_miscounted { warn(Warning { place: segment.place, concern: :miscounted }) }
      @writer.close_group(rules, @layout.groups[@writer.depth() - 1].closes, segment)
    }
  }

  spec item = Item { passage: old passage, shown, output: @writer.added_since(old @writer) }
  @account = proof_only(@account + [item])
}
