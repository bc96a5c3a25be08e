// Reads and writes exact decimal numbers. One with n places is held as a whole number, 10^n times
// as large.

// This many places fit in an Int.
pub type Places = Int where 0 <= it <= 18
pub type Scaled = i128 where it >= 0

spec fn are_digits(text: [u8]) -> Bool {
  not text.is_empty() and every byte in text { '0' <= byte <= '9' }
}

// True of digits, and perhaps a decimal mark and more digits, that need at most this many places.
pub spec fn is_number(text: [u8], mark: u8, places: Places) -> Bool {
  (whole, after_mark) = text.cut(mark)
  fraction = after_mark else return are_digits(whole)
  are_digits(whole)
    and are_digits(fraction)
    and every at in places..fraction.size { fraction[at] == '0' }
}

// What such a number is worth, once its decimal mark has moved this many places to the right.
pub spec fn worth_of(text: [u8], mark: u8, places: Int) -> Int {
  (whole, fraction) = text.cut(mark)
  shifted(value_of_digits(whole, 10), fraction else [], places)
}

spec fn shifted(whole: Int, fraction: [u8], places: Int) -> Int {
  if places <= 0 { return whole }
  shifted(whole, fraction, places - 1) * 10 + digit_at(fraction, places - 1)
}

spec fn digit_at(digits: [u8], at: Int) -> Int {
  if digits.get(at) is some(byte) { digit_of(byte) } else { 0 }
}

// False for anything that would have to be guessed at or rounded. That includes the other decimal
// mark, since 1,500 could mean two things.
pub fn is_valid(text: [u8], mark: u8, places: Places) -> Bool {
  claim result == is_number(text, mark, places)

  (whole, after_mark) = text.cut(mark)
  fraction = after_mark else return is_all_digits(whole)
  is_all_digits(whole)
    and is_all_digits(fraction)
    and (fraction.size <= places or fraction[places..].all(byte => byte == '0'))
}

fn is_all_digits(text: [u8]) -> Bool { not text.is_empty() and text.all(byte => byte.is_digit()) }

// Returns none if the number isn't valid, or its whole part doesn't fit in an Int.
pub fn parse(text: [u8], mark: u8, places: Places) -> Scaled? {
  claim (result is not none)
    == (is_number(text, mark, places) and worth_of(text, mark, 0) <= Int.max_value())
  claim if result is some(worth) { worth == worth_of(text, mark, places) }

  if not is_valid(text, mark, places) { return none }
  (whole, after_mark) = text.cut(mark)
  fraction = after_mark else []
  var worth: Scaled = try whole.parse_digits(10)
  for at in 0..places {
    worth *= 10
    if fraction.get(at) is some(digit) { worth += digit - '0' }
  }

  worth
}

// Writes a number with no more decimal places than it needs.
pub fn format(worth: Scaled, mark: u8, places: Places) -> Text {
  claim if mark is '.' | ',' {
    is_number(result.bytes, mark, places) and worth_of(result.bytes, mark, places) == worth
  }

  claim if mark is '.' | ',' {
    every byte in result.bytes { '0' <= byte <= '9' or byte == mark }
  }

  var whole = worth, fraction = ""
  for moved in 0..places {
    invariant whole >= 0 and shifted(whole, fraction.bytes, moved) == worth
    invariant fraction.size <= moved and (fraction.is_empty() or are_digits(fraction.bytes))

    spec before = fraction.bytes
    digit = '0' + u8(whole % 10)
    if digit != '0' or not fraction.is_empty() { fraction = "{Char(digit)}{fraction}" }
    proof digit_moves_past_mark(whole, before, fraction.bytes, moved)
    whole /= 10
  }

  if fraction.is_empty() { "{whole}" } else { "{whole}{Char(mark)}{fraction}" }
}

proof fn digit_moves_past_mark(whole: Int, before: [u8], after: [u8], places: Int) {
  require whole >= 0, places >= 0, digit_at(after, 0) == whole % 10
  require every at in 0..places { digit_at(after, at + 1) == digit_at(before, at) }

  claim shifted(whole / 10, after, places + 1) == shifted(whole, before, places)

  if places > 0 { digit_moves_past_mark(whole, before, after, places - 1) }
}
