// Splits input into segments a byte at a time, so that it doesn't matter how the input arrives.
import ./damage { Damage }
import ./delimiters { Delimiters }
import ./escape { escapes_next, marks_in }
import ./place { Place }
import ./segment { Segment, bytes_of }

const byte_order_mark: [u8] = "\u{FEFF}".bytes
const advice_size = 9  // UNA, and six characters.

type State =
  | before  // The segment's tag hasn't begun.
  | advice  // Inside a UNA advice, whose characters aren't delimiters yet.
  | inside
  | escaped  // Just after a release character.
  | after    // Past the terminator.

pub type Splitter {
  pub readonly held: Segment,
  state: State = :before,
  line: Int = 1,
  may_have_advice: Bool = true,
}
  claim @state is :after or @held.ending.is_empty()
  claim if @state is :before { @held.body.is_empty() }
  claim @held.delimiters.are_distinct()
  claim if @state is :advice { @may_have_advice and "UNA".bytes.is_prefix_of(@held.body) }
  // A segment ends at its first terminator that isn't escaped, and at no other byte.
  claim if @state is :after { @held.is_whole() }
  claim if @state is not :advice {
    marks_in(@held.body, @held.delimiters.terminator, @held.delimiters.release) == 0
      and (@state is :escaped) == escapes_next(@held.body, @held.delimiters.release)
  }

pub spec fn Splitter.is_complete(self) -> Bool { @state is :after }

pub fn Splitter.new(delimiters: Delimiters) -> Splitter {
  proved require delimiters.are_distinct()
  claim bytes_of(result.held).is_empty() and result.held.delimiters == delimiters

  Splitter { held: Segment { delimiters } }
}

// A UNA advice holds for one batch. Call this between batches to go back to the usual delimiters,
// and to allow another advice.
pub fn Splitter.expect_batch(edit self, delimiters: Delimiters) {
  proved require delimiters.are_distinct() and bytes_of(@held).is_empty()
  claim @held == Segment { ..old @held, delimiters }

  @held.delimiters = delimiters
  @may_have_advice = true
}

// True if the held segment is complete, and `byte` begins the next one.
pub fn Splitter.ends_before(self, byte: u8) -> Bool { @state is :after and not byte.is_space() }

pub fn Splitter.take_segment(edit self) -> Segment {
  proved require @is_complete()
  claim result == old @held and bytes_of(@held).size == 0
  claim result.is_whole() and @held.delimiters == result.delimiters

  @state = :before
  @may_have_advice = false
  place = Place { segment: @held.place.segment + 1, line: @line }
  next = Segment { delimiters: @held.delimiters, place }
  replace(edit @held, next)
}

pub inline fn Splitter.push(edit self, byte: u8) {
  require not @ends_before(byte)

  // No byte is lost, changed or moved, whatever is escaped.
  claim if succeeds { bytes_of(@held) == bytes_of(old @held) + [byte] }

  // Only an advice changes the delimiters, and nothing else is refused but a bare line break.
  claim if old @state is not :advice {
    @held.delimiters == old @held.delimiters
      and (succeeds or (byte is '\n' | '\r' and old @state is not :escaped))
  }

  // Except where an advice may come, only white space goes ahead of a segment's body.
  claim @held.lead == old @held.lead or byte.is_space() or old @may_have_advice

  match @state {
    :before => if byte.is_space() {
      @held.lead.push(byte)
    } else {
      @held.place.line = @line
      @push_inside(byte)
    }
    :advice => @push_advice(byte)
    :inside => @push_inside(byte)
    :escaped => {
      @held.body.push(byte)
      @state = :inside
    }
    :after => @held.ending.push(byte)
  }

  if byte == '\n' { @line += 1 }
}

inline fn Splitter.push_inside(edit self, byte: u8) {
  proved require @state is :before | :inside

  if byte == @held.delimiters.terminator {
    @held.ending.push(byte)
    @state = :after
    return
  }

  // This is what a lost terminator looks like, and it could join two lines' boxes.
  if byte is '\n' | '\r' { fail Damage { place: @held.place, reason: :line_break } }

  @held.body.push(byte)
  @state = if @held.delimiters.release == byte { :escaped } else { :inside }
  if @may_have_advice {
    if @held.body == "UNA".bytes { @state = :advice }
    if @held.body == byte_order_mark { @move_body_to_lead() }
  }
}

fn Splitter.push_advice(edit self, byte: u8) {
  proved require @state is :advice

  @held.body.push(byte)
  if @held.body.size < advice_size { return }

  @held.delimiters = advised_delimiters(@held.body)
    else fail Damage { place: @held.place, reason: :bad_advice }
  @move_body_to_lead()
  @may_have_advice = false
}

fn Splitter.move_body_to_lead(edit self) {
  proved require @state is not :after

  @held.lead.append(replace(edit @held.body, []))
  @state = :before
}

fn advised_delimiters(advice: [u8]) -> Delimiters? {
  [_, _, _, component, element, decimal, release, repetition, terminator] = advice else return none
  delimiters = Delimiters {
    component,
    element,
    decimal,
    release: unless_space(release),
    repetition: unless_space(repetition),
    terminator,
  }

  if delimiters.are_usable() { delimiters } else { none }
}

// A space in an advice means that there's no such delimiter.
fn unless_space(mark: u8) -> u8? {
  if mark == ' ' { none } else { mark }
}

// Returns the last segment, or none if the input had only white space.
pub fn Splitter.finish(edit self) -> Segment? {
  claim if succeeds and result is some(last) {
    last == old @held and last.is_whole() and bytes_of(@held).is_empty()
  }

  claim if succeeds and result is none {
    @held == old @held and every byte in bytes_of(@held) { byte.is_space() }
  }

  claim if (old self).is_complete() { succeeds and result is not none }

  if @state is :after { return @take_segment() }
  if @state is :before and @held.lead.trim().is_empty() { return none }
  fail Damage { place: @held.place, reason: :cut_short }
}
