import ./container { LineCode }
import ./delimiters { Delimiters }
import ./distributor { Distributor }
import ./filter { Filter }
import ./layout { Layout }
import ./pattern { Pattern }
import ./roster
import ./segment { Segment }
import ./splitter { Splitter }
import ./warning { Warning }

pub fn split(input: [u8], delimiters: Delimiters = Delimiters {}) -> List<Segment> {
  var splitter = Splitter(delimiters), segments = List<Segment>()
  for byte in input {
    if splitter.ends_before(byte) { segments.push(splitter.take_segment()) }
    splitter.push(byte)
  }

  if splitter.finish() is some(last) { segments.push(last) }
  segments
}

pub fn segment(text: Str) -> Segment {
  [only] = split(text) else panic("the text has one segment")
  only
}

pub fn pattern(text: Str) -> Pattern { Pattern.parse(text) else panic("the pattern is valid") }

pub const stowage: Str = embed "../examples/stowage.edi"
pub const load_list: Str = embed "../examples/load-list.edi"

const baplie_file: Str = embed "../layouts/baplie.json"
const coprar_file: Str = embed "../layouts/coprar.json"

// The supplied layouts, after each of the replacements.
pub fn baplie_json(changes: [(Str, Str)] = []) -> Text { changed(baplie_file, changes) }
pub fn coprar_json(changes: [(Str, Str)] = []) -> Text { changed(coprar_file, changes) }
pub fn baplie(changes: [(Str, Str)] = []) -> Layout { layout.parse(baplie_json(changes)) }
pub fn coprar(changes: [(Str, Str)] = []) -> Layout { layout.parse(coprar_json(changes)) }

// Vary a layout by this, since a bare `replace` that misses would leave a test checking nothing.
pub fn changed(original: Str, changes: [(Str, Str)]) -> Text {
  var text: Text = original
  for (from, to) in changes {
    if not text.contains(from) { panic("the original has the text to replace") }
    text = text.replace(from, to)
  }

  text
}

pub fn in_any_order(rules: Layout) -> Layout {
  Layout { ..rules, container: layout.Container { ..rules.container, after_owner: none } }
}

// `output` is `bytes` as text, which loses whatever isn't UTF-8.
pub data Filtered { bytes: List<u8>, output: Text, warnings: List<Warning> }

const msk: List<LineCode> = ["MSK"]

// Returns a line's share of the input, which is fed to the filter `chunk_size` bytes at a time.
pub fn filtered(
  input: [u8],
  rules: Layout = baplie(),
  chunk_size: Int = 4096,
  codes: [LineCode] = msk,
) -> Filtered {
  var filter = Filter(rules, codes), output = List<u8>(), warnings = List<Warning>()
  for chunk in input.chunks(chunk_size) {
    output += filter.feed(chunk, warning => warnings.push(warning))
  }

  output += filter.finish(warning => warnings.push(warning))
  Filtered { bytes: output, output: output.utf8_lossy(), warnings }
}

// `files` has one for each line, in the roster's order.
pub data Distributed { files: List<List<u8>>, report: Text, warnings: List<Warning> }

pub fn distributed(
  input: [u8],
  roster_json: Str,
  rules: Layout = baplie(),
  chunk_size: Int = 4096,
) -> Distributed {
  lines = roster.parse(roster_json, rules)
  var distributor = Distributor(rules, lines), warnings = List<Warning>()
  for chunk in input.chunks(chunk_size) {
    distributor.feed(chunk, warning => warnings.push(warning))
  }

  distributor.finish(warning => warnings.push(warning))
  files = distributor.deliveries.map(delivery => delivery.bytes)
  Distributed { files, report: distributor.report.text(), warnings }
}
