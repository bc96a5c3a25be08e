import ./segment { Delimiters, Segment }
import ./splitter { Splitter }

pub fn split(input: [u8], delimiters: Delimiters = Delimiters {}) -> List<Segment> {
  var splitter = Splitter(delimiters), segments = List<Segment>()
  for byte in input {
    if splitter.ends_before(byte) { segments.push(splitter.take_segment()) }
    splitter.push(byte)
  }

  if splitter.finish() is some(last) { segments.push(last) }
  segments
}
