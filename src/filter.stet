// Filters the input down to one line's share, and returns that a batch at a time.
import ./account { closed_part, may_follow, output_of, print_of }
import ./builder { Builder }
import ./container { LineCode }
import ./layout { Layout }
import ./passage { Passage }
import ./reader { Reader, is_one_step }
import ./warning { Warning }
import ./written { Entry }

pub type Filter {
  reader: Reader,
  builder: Builder,
  withheld: List<u8> = [],  // The open batch's share so far.
}

// The bytes that have been fed in.
pub spec fn Filter.input(self) -> [u8] { @reader.input() }

// The bytes that have been returned: the share of each batch that has closed, and none of an open
// one.
pub spec fn Filter.output(self) -> [u8] { print_of(output_of(closed_part(@builder.account))) }

spec fn Filter.has_rules_of(self, before: Filter) -> Bool { @builder.has_rules_of(before.builder) }

// True if all that's been written is right, and has been returned or is withheld.
spec fn Filter.is_sound(self) -> Bool {
  @builder.is_sound()
    and @builder.writer.ready.is_empty()
    and print_of(@builder.writer.taken) == @output() + @withheld
}

// True between calls, when the builder has had all that's been read. A refusal can leave this
// false, so callers have to prove that they don't go on after one.
pub spec fn Filter.is_ready(self) -> Bool {
  @is_sound()
    and @reader.is_ready()
    and identical(@reader.layout, @builder.layout)
    and @builder.passages() == @reader.passages
}

pub fn Filter.new(layout: Layout, codes: [LineCode]) -> Filter {
  claim result.is_ready() and result.input().is_empty() and result.output().is_empty()
  claim identical(result.builder.layout, layout) and result.builder.codes == codes

  Filter { reader: Reader(layout), builder: Builder(layout, codes) }
}

// Reads the next piece of input, which may end anywhere, and returns the share of each batch that
// it completes.
pub fn Filter.feed(edit self, input: [u8], warn: fn(Warning)) -> List<u8> {
  proved require @is_ready()
  claim if succeeds { @is_ready() and @has_rules_of(old self) }
  claim if succeeds { @input() == (old self).input() + input }
  claim if succeeds { @output() == (old self).output() + result }

  var share = List<u8>()
  for at, byte in input {
    invariant @input() == (old self).input() + input[..at]  // No byte is skipped.
    invariant @output() == (old self).output() + share      // An open batch adds nothing yet.

    if @reader.ends_before(byte) { share.append(@advance(@reader.take_passages(), warn)) }
    @reader.push(byte)
  }

  share
}

// Returns the end of the share.
pub fn Filter.finish(edit self, warn: fn(Warning)) -> List<u8> {
  proved require @is_ready()
  claim if succeeds { @is_ready() and @has_rules_of(old self) }
  claim if succeeds { @input() == (old self).input() }
  claim if succeeds { @output() == (old self).output() + result }
  claim if succeeds { @reader.is_finished() }

  share = @advance(@reader.finish(), warn)
  @reader.check_closed()
  share
}

// Writes the passages, and returns a batch's share if they end one. The share waits until then,
// since a trailer can be the first sign that another line's cargo has run into one of our boxes.
fn Filter.advance(edit self, take passages: List<Passage>, warn: fn(Warning)) -> List<u8> {
  proved require @is_sound() and may_follow(@builder.layout, @builder.passages(), passages)
  proved require is_one_step(passages)
  claim if succeeds { @is_sound() and @has_rules_of(old self) }
  claim if succeeds {
    @builder.passages() == (old @builder).passages() + old passages
  }

  claim if succeeds { @output() == (old self).output() + result }
  claim identical(@reader, old @reader)

  for at, passage in take passages {
    invariant @builder.passages() == (old @builder).passages() + (old passages)[..at]
    invariant (at == (old passages).size and @builder.writer.depth() == 0)
      or closed_part(@builder.account) == closed_part(old @builder.account)

    if passage.warning() is some(warning) { warn(warning) }
    if @builder.add(passage) is some(warning) { warn(warning) }
  }

  @withheld.append(printed(@builder.take_ready()))
  if @builder.writer.depth() == 0 { replace(edit @withheld, []) } else { [] }
}

fn printed(entries: [Entry]) -> List<u8> {
  claim result == print_of(entries)

  var bytes = List<u8>()
  for entry in entries { bytes.extend(entry.segment.bytes()) }
  bytes
}
