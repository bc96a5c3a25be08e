// Shares the input among all of a roster's lines, and reads it only once.
import ./account { is_allowed, may_follow, output_of, text_of }
import ./address { addressed, is_addressed }
import ./builder { Builder }
import ./layout { Layout }
import ./passage { Passage }
import ./reader { Reader }
import ./report { Report }
import ./roster { Line, Roster }
import ./segment { Segment }
import ./warning { Warning }
import ./written { Entry }

// One line's file.
pub type Delivery {
  pub readonly line: read Line,
  builder: Builder,
  pub readonly bytes: List<u8> = [],
  sent: ProofOnly<List<Segment>> = proof_only([]),
}

// True if the file is the line's share of the passages, by the same rules as the filter's, with
// nothing changed but its address.
spec fn Delivery.is_share_of(self, layout: Layout, line: Line, passages: [Passage]) -> Bool {
  opaque
  @line == line
    and @builder.is_sound()
    and identical(@builder.layout, layout)
    and @builder.codes == line.codes
    and @builder.passages() == passages
    and @builder.writer.ready.is_empty()
    and @has_sent(output_of(@builder.account))
}

spec fn Delivery.has_sent(self, entries: [Entry]) -> Bool {
  @bytes == text_of(@sent) and @sent.size == entries.size and every at, entry in entries {
    is_addressed(@sent[at], entry, @builder.layout, @line.address)
  }
}

fn Delivery.add(edit self, take passage: Passage) {
  spec layout = old @builder.layout
  proved require @is_share_of(@builder.layout, @line, @builder.passages())
  proved require is_allowed(@builder.layout, @builder.passages(), passage)
  claim if succeeds {
    @is_share_of(layout, old @line, (old @builder).passages() + [old passage])
  }

  _ = @builder.add(passage)  // The report takes the place of warnings about boxes.
  proof account.output_is_whole(@builder.layout, @builder.codes, @builder.account)
  entries = @builder.take_ready()
  spec written = entries
  for at, entry in take entries {
    invariant @has_sent(output_of(old @builder.account) + written[..at])

    segment = addressed(entry, @builder.layout, @line.address)
    @bytes.extend(segment.bytes())
    @sent = proof_only(@sent + [segment])
  }
}

// What it holds mustn't be given out until `finish` has succeeded.
pub type Distributor {
  reader: Reader,
  pub readonly deliveries: List<Delivery>,  // In the roster's order.
  pub readonly report: Report,
}

// True if every line's file, and the report, are right for the same passages.
spec fn Distributor.has_shared(self, passages: [Passage]) -> Bool {
  @report.is_of(@reader.layout.container, passages)
    and @deliveries.size == @report.roster.lines.size
    and every at, delivery in @deliveries {
      delivery.is_share_of(@reader.layout, @report.roster.lines[at], passages)
    }
}

// True between calls. A refusal can leave this false, so callers have to prove that they don't go
// on after one.
pub spec fn Distributor.is_ready(self) -> Bool {
  @reader.is_ready() and @has_shared(@reader.passages)
}

pub spec fn Distributor.is_finished(self) -> Bool { @is_ready() and @reader.is_finished() }

// The bytes that have been fed in.
pub spec fn Distributor.input(self) -> [u8] { @reader.input() }

spec fn Distributor.has_rules_of(self, before: Distributor) -> Bool {
  identical(@reader.layout, before.reader.layout) and @report.roster == before.report.roster
}

pub fn Distributor.new(layout: Layout, roster: Roster) -> Distributor {
  claim result.is_ready() and result.input().is_empty()
  claim identical(result.reader.layout, layout) and result.report.roster == roster

  var deliveries = List<Delivery>()
  for done, line in roster.lines {
    invariant deliveries.size == done
      and every at, delivery in deliveries { delivery.is_share_of(layout, roster.lines[at], []) }

    deliveries.push(Delivery { line, builder: Builder(layout, line.codes) })
  }

  Distributor { reader: Reader(layout), deliveries, report: Report(roster) }
}

// Reads the next piece of input, which may end anywhere.
pub fn Distributor.feed(edit self, input: [u8], warn: fn(Warning)) {
  proved require @is_ready()
  claim if succeeds { @is_ready() and @has_rules_of(old self) }
  claim if succeeds { @input() == (old self).input() + input }

  for at, byte in input {
    invariant @is_ready() and @has_rules_of(old self)
    invariant @input() == (old self).input() + input[..at]

    if @reader.ends_before(byte) { @advance(@reader.take_passages(), warn) }
    @reader.push(byte)
  }
}

pub fn Distributor.finish(edit self, warn: fn(Warning)) {
  proved require @is_ready()
  claim if succeeds { @is_finished() and @has_rules_of(old self) }
  claim if succeeds { @input() == (old self).input() }

  @advance(@reader.finish(), warn)
  @reader.check_closed()
}

// The passages that have been shared out so far.
spec fn Distributor.passages(self) -> [Passage] {
  if @deliveries.first() is some(first) { first.builder.passages() } else { [] }
}

fn Distributor.advance(edit self, take passages: List<Passage>, warn: fn(Warning)) {
  proved require @has_shared(@passages()) and may_follow(@reader.layout, @passages(), passages)
  claim if succeeds { @has_shared((old self).passages() + old passages) }
  claim identical(@reader, old @reader) and @has_rules_of(old self)

  for at, passage in take passages {
    invariant @has_shared((old self).passages() + (old passages)[..at]) and @has_rules_of(old self)

    if passage.warning() is some(warning) { warn(warning) }
    @add(passage)
  }
}

fn Distributor.add(edit self, take passage: Passage) {
  spec earlier = (old self).passages()
  proved require @has_shared(@passages()) and is_allowed(@reader.layout, @passages(), passage)
  claim if succeeds { @has_shared(earlier + [old passage]) }
  claim identical(@reader, old @reader) and @has_rules_of(old self)

  @report.add(@reader.layout.container, passage)
  for done in 0..@deliveries.size {
    invariant @deliveries.size == old @deliveries.size and every at, delivery in @deliveries {
      delivery.is_share_of(
        @reader.layout,
        @report.roster.lines[at],
        if at < done { earlier + [passage] } else { earlier },
      )
    }

    @deliveries[done].add(passage)
  }
}
