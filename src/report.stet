// Tells the terminal's operator how many boxes each line got, and which reached nobody.
import ./container { is_clearly_ours, owners_of }
import ./layout
import ./passage { Passage }
import ./roster { Line, Roster, is_printable }
import ./segment { Segment }

// A box that no line got whole. `details` has its reason, and then a tab before each of its labels
// and owners.
pub data Stray { first_segment: Int, details: Text }

pub type Report {
  pub readonly roster: read Roster,
  pub readonly counts: List<Int>,  // The boxes that each line got whole, in the roster's order.
  pub readonly strays: List<Stray> = [],
}
  claim @counts.size == @roster.lines.size

// True if each line's count is of the boxes that are clearly its own, and the strays are all the
// other boxes, in order.
pub spec fn Report.is_of(self, rules: layout.Container, passages: [Passage]) -> Bool {
  (every at, line in @roster.lines {
    @counts[at] == passages.count(passage => is_box_of(rules, line, passage))
  })
    and @strays.map(stray => stray.first_segment)
      == passages.flat_map(passage => listing_of(rules, @roster, passage))
}

spec fn is_box_of(rules: layout.Container, line: Line, passage: Passage) -> Bool {
  passage is :container(segments) and is_clearly_ours(rules, line.codes, segments)
}

// The number of the passage's first segment if it's nobody's box, and otherwise nothing.
spec fn listing_of(rules: layout.Container, roster: Roster, passage: Passage) -> [Int] {
  :container([first, ..]) = passage else return []
  if any line in roster.lines { is_box_of(rules, line, passage) } {
    []
  } else {
    [first.place.segment]
  }
}

pub fn Report.new(roster: Roster) -> Report {
  claim result.roster == roster and result.strays.is_empty()
  claim every count in result.counts { count == 0 }

  Report { roster, counts: List.filled(roster.lines.size, 0) }
}

pub fn Report.add(edit self, rules: layout.Container, passage: Passage) {
  claim @roster == old @roster
  claim every at, line in @roster.lines {
    @counts[at] == (old @counts)[at] + if is_box_of(rules, line, passage) { 1 } else { 0 }
  }

  claim @strays.map(stray => stray.first_segment)
    == (old @strays).map(stray => stray.first_segment) + listing_of(rules, @roster, passage)

  // No box is lost, and none is counted twice.
  claim @counts.sum() + @strays.size
    == (old @counts).sum() + (old @strays).size + if passage is :container(_) { 1 } else { 0 }

  :container(segments) = passage else return
  match @roster.fate(rules, segments) {
    :line(at) => @counts[at] += 1
    :unknown_line => @strays.push(stray_of(rules, segments, "unknown-line"))
    :unclear(doubt) => @strays.push(stray_of(rules, segments, doubt.word))
  }
}

fn stray_of(rules: layout.Container, segments: [Segment], reason: Str) -> Stray {
  var details: Text = reason
  for label in rules.labels {
    labeled = segments.first_where(segment => label.matches(segment))
    details.add(field(if labeled is some(segment) { label.value(:label, segment) } else { [] }))
  }

  for owner in owners_of(rules, segments) { details.add(field(owner)) }
  Stray { first_segment: segments[0].place.segment, details }
}

// A tab, and then the value.
fn field(value: [u8]) -> Text {
  // So the input can't add a field or a row, or send codes to the operator's terminal.
  claim result.size == value.size + 1 and every at in 1..result.size { 32 <= result[at] <= 126 }

  var text = "\t"
  for byte in value {
    text.push(if is_printable(byte) { byte } else { '?' })
  }

  text
}

pub fn Report.text(self) -> Text {
  var text = ""
  for at, line in @roster.lines { text.add("{line.name}\t{@counts[at]}\n") }
  text.add("(nobody)\t{@strays.size}\n")
  for stray in @strays { text.add("{stray.first_segment}\t{stray.details}\n") }

  text
}
