// Shares the input among all of a roster's lines, and reads it only once.
import ./address { addressed }
import ./builder { Builder }
import ./layout { Layout }
import ./reader { Passage, Reader }
import ./report { Report }
import ./roster { Line, Roster }
import ./warning { Warning, miscount }

// One line's file.
pub type Delivery {
  pub readonly line: read Line,
  builder: Builder,
  pub readonly bytes: List<u8> = [],
}

fn Delivery.add(edit self, passage: Passage) {
  _ = @builder.add(passage)  // The report takes the place of warnings about boxes.
  for entry in @builder.take_ready() {
    @bytes.extend(addressed(entry, @builder.layout, @line.address).bytes())
  }
}

// What it holds mustn't be given out until `finish` has succeeded.
pub type Distributor {
  reader: Reader,
  pub readonly deliveries: List<Delivery>,  // In the roster's order.
  pub readonly report: Report,
}

pub fn Distributor.new(layout: Layout, roster: Roster) -> Distributor {
  var deliveries = List<Delivery>()
  for line in roster.lines {
    deliveries.push(Delivery { line, builder: Builder(layout, line.codes) })
  }

  Distributor { reader: Reader(layout), deliveries, report: Report(roster) }
}

// Reads the next piece of input, which may end anywhere.
pub fn Distributor.feed(edit self, input: [u8], warn: fn(Warning)) {
  for byte in input {
    if @reader.ends_before(byte) { @advance(@reader.take_passages(), warn) }
    @reader.push(byte)
  }
}

pub fn Distributor.finish(edit self, warn: fn(Warning)) {
  @advance(@reader.finish(), warn)
  @reader.check_closed()
}

fn Distributor.advance(edit self, passages: [Passage], warn: fn(Warning)) {
  for passage in passages {
    if miscount(passage) is some(warning) { warn(warning) }
    if passage is :container(segments) { @report.add_box(@reader.layout.container, segments) }
    for edit delivery in @deliveries { delivery.add(passage) }
  }
}
