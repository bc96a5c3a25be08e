// Puts a line's address in the headers of its share.
import ./damage { Damage }
import ./delimiters { Delimiters }
import ./escape { marks_in, unescaped }
import ./layout { Layout }
import ./segment { Segment }
import ./written { Entry }

// True if `sent` is the entry's segment, with the address in it if it has a place for one.
pub spec fn is_addressed(sent: Segment, entry: Entry, rules: Layout, address: Str?) -> Bool {
  text = address else return sent == entry.segment
  :opens_group(depth) = entry.role else return sent == entry.segment
  recipient = rules.groups.get(depth)?.recipient else return sent == entry.segment
  recipient.part_named(:recipient) is some(part)
    and sent.says(part.position, text.bytes)
    and is_one_repetition(sent.value_at(part.position), sent.delimiters)
    and sent.differs_only_at(part.position, entry.segment)
}

spec fn is_one_repetition(value: [u8], delimiters: Delimiters) -> Bool {
  delimiters.repetition is not some(mark) or marks_in(value, mark, delimiters.release) == 0
}

// Returns a written segment as it's sent to a line. Since this comes after the writer, an address
// can't affect anything else, and only a header that's written can be refused.
pub fn addressed(take entry: Entry, rules: Layout, address: Str?) -> Segment {
  proved require entry.segment.is_whole()
  claim if succeeds { is_addressed(result, old entry, rules, address) }

  if address is some(text)
      and entry.role is :opens_group(depth)
      and rules.groups[depth].recipient is some(recipient) {
    value = escaped(text, entry.segment.delimiters)
      else fail Damage { place: entry.segment.place, reason: :no_escape(text) }
    return recipient.with_value(:recipient, entry.segment, value)
  }

  take entry.segment
}

// Returns none if the text needs an escape, and the delimiters have none.
fn escaped(text: [u8], delimiters: Delimiters) -> List<u8>? {
  proved require delimiters.are_distinct()
  claim (result is none)
    == (delimiters.release is none and any byte in text { delimiters.has(byte) })
  claim if result is some(value) {
    delimiters.is_one_value(value)
      and is_one_repetition(value, delimiters)
      and unescaped(value, delimiters.release) == text
  }

  marks = delimiters.marks()
  var value = List<u8>()
  for byte in text {
    if marks.has(byte) { value.push(try delimiters.release) }
    value.push(byte)
  }

  value
}
