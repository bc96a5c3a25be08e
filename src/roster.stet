// The roster: the lines among which a ship is shared, and which of them gets each box.
import json { Json }
import ./container { Doubt, LineCode, is_clearly_ours }
import ./layout { Layout }
import ./segment { Segment }

// A line's file is named after it.
pub type Name = Text
  where not it.is_empty() and it.bytes.all(byte => byte is 'a'..='z' | '0'..='9' | '-'),
    "must be lowercase ASCII letters, digits and hyphens"

pub type Codes = List<LineCode> where not it.is_empty(), "can't be empty"

pub type Address = Text
  where not it.is_empty() and it.bytes.all(byte => is_printable(byte)),
    "must be one or more printable ASCII characters"

pub fn is_printable(byte: u8) -> Bool { byte is ' '..='~' }

pub data Line { name: Name, codes: Codes, address: Address? = none }

Line is Json { null_is_none = false }

pub type Roster { pub readonly lines: List<Line> }
  claim not @lines.is_empty() and share_no_code(@lines)

spec fn share_no_code(lines: [Line]) -> Bool {
  every j in 0..lines.size {
    every i in 0..j {
      every code in lines[j].codes { not lines[i].codes.has(code) }
    }
  }
}

pub data Invalid { message: Text }

pub fn parse(bytes: [u8], rules: Layout) -> Roster {
  lines = json.decode_strict<List<Line>>(bytes) catch e { fail Invalid { message: "{e}" } }
  if lines.is_empty() {
    fail Invalid { message: "there has to be at least one line" }
  }

  var names = Set<Text>(), codes = Set<Text>()
  for at, line in lines {
    invariant share_no_code(lines[..at])
    invariant every i in 0..at {
      every code in lines[i].codes { codes.has(code) }
    }

    if names.has(line.name) { fail Invalid { message: "two lines are named {line.name}" } }
    if line.codes.any(code => codes.has(code)) {
      fail Invalid { message: "{line.name} has one of an earlier line's codes" }
    }

    if line.address is not none and rules.groups.all(group => group.recipient is none) {
      fail Invalid { message: "{line.name} has an address, but the layout has no recipient" }
    }

    names.add(line.name)
    for code in line.codes { codes.add(code) }
  }

  Roster { lines }
}

// A line is given by its place in the roster.
pub type Fate = line(Size) | unknown_line | unclear(Doubt)

pub fn Roster.fate(self, rules: layout.Container, segments: [Segment]) -> Fate {
  claim if result is :line(at) { at < @lines.size }
  claim every at, line in @lines {
    (result == :line(at)) == is_clearly_ours(rules, line.codes, segments)
  }

  // No two lines share a code, so all that find the box unclear find it so for the same reason.
  var fate = Fate.unknown_line
  for at, line in @lines {
    match container.ownership(rules, line.codes, segments) {
      :ours => return :line(at)
      :theirs => {}
      :unclear(doubt) => fate = :unclear(doubt)
    }
  }

  fate
}
