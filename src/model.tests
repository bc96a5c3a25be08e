// Compares the filter with a model that's written from the spec. The model works on a whole tree
// of batches, voyages and boxes, parses nothing, and uses none of the filter's code.
import random
import ./damage { Damage }
import ./helpers { baplie, filtered }

table Mark    | text: Str {
  letter      | "A"
  plus        | "+"
  colon       | ":"
  question    | "?"
  apostrophe  | "'"
  bar         | "|"
  tilde       | "~"
  bang        | "!"
  false_claim | "'NAD+CA+MSK'"
}

type Owner = msk | cma | blank
type Owners = List<Owner> where it.size <= 2
type Marks = List<Mark> where it.size <= 4

data Crate { owners: Owners, is_stowed: Bool, is_bundle: Bool, tenths: u16?, words: Marks }
type Crates = List<Crate> where it.size <= 5
data Voyage { crates: Crates, has_totals: Bool }
type Voyages = List<Voyage> where it.size <= 3
data Batch { voyages: Voyages, has_advice: Bool, has_line_breaks: Bool }
type Batches = List<Batch> where it.size <= 3

// A segment's elements, each a list of components, with nothing escaped.
type Row = List<List<Text>>

// Slashes separate elements and commas separate components. `last` is one more element, taken
// whole.
fn row(text: Str, last: Str? = none) -> Row {
  var elements: Row = text.split('/').map(element => element.split(',').map(word => "{word}"))
  if last is some(value) { elements.push(["{value}"]) }
  elements
}

fn Batch.print(self, rows: [Row]) -> Text {
  marks = if @has_advice { [">", "|", "!", "~"] } else { [":", "+", "?", "'"] }
  ending = marks[3] + if @has_line_breaks { "\r\n" } else { "" }
  var text: Text = if @has_advice { "UNA>|,! ~" } else { "" }
  for elements in rows {
    printed = elements.map(element => element.map(value => escaped(value, marks)).join(marks[0]))
    text += printed.join(marks[1]) + ending
  }

  if @has_advice { text.replace(".", ",") } else { text }
}

fn escaped(value: Str, marks: [Str]) -> Text {
  var text = ""
  for letter in value.chars {
    if marks.has("{letter}") { text += marks[2] }
    text.push_char(letter)
  }

  text
}

fn kilograms(tenths: Int) -> Text {
  if tenths % 10 == 0 { "{tenths / 10}" } else { "{tenths / 10}.{tenths % 10}" }
}

fn Crate.is_ours(self) -> Bool {
  not @owners.is_empty() and @owners.all(owner => owner is :msk) and not @is_bundle
}

// What isn't ours is marked SECRET.
fn Crate.rows(self) -> List<Row> {
  words = @words.map(mark => mark.text).join("")
  secret = if @is_ours() { "" } else { "SECRET" }
  var rows = [row("LOC/147", if @is_stowed { "1{words}" } else { "" })] + List<Row>()
  rows.push(row("FTX/AAA//", words + secret + words))
  if @tenths is some(tenths) { rows.push(row("MEA/WT//KGM,{kilograms(tenths)}")) }
  for _ in 0..1 + Int(@is_bundle) { rows.push(row("EQD/CN/BOX/22G1///5")) }
  rows.push(row("NAD/CZ", secret + words))
  for owner in @owners {
    rows.push(row(match owner {
      :msk => "NAD/CA/MSK,172"
      :cma => "NAD/CA/CMA"
      :blank => "NAD/CA"
    }))
  }

  rows
}

fn Crate.share(self) -> List<Row> {
  if @is_ours() { return @rows() }
  if not @is_stowed { return [] }
  [@rows()[0]] + List.filled(1 + Int(@is_bundle), row("EQD/CN//22G1"))
}

fn Voyage.around(self, body: [Row], boxes: Int, tenths: Int) -> List<Row> {
  var rows: List<Row> = [row("UNH/V"), row("BGM//PLAN")]
  rows.extend(body)
  if @has_totals {
    rows += [row("CNT/16,{boxes}"), row("CNT/7,{kilograms(tenths)},KGM")]
  }

  rows + [row("UNT/{rows.size + 1}", "V'+|")]
}

fn Voyage.rows(self) -> List<Row> {
  body = [row("FTX/AAI///SECRET")] + @crates.flat_map(crate => crate.rows())
  @around(body, @crates.size, @crates.sum(crate => Int(crate.tenths else 0)))
}

fn Voyage.share(self) -> List<Row> {
  shown = @crates.filter(crate => not crate.share().is_empty())
  if shown.is_empty() { return [] }
  tenths = shown.filter(crate => crate.is_ours()).sum(crate => Int(crate.tenths else 0))
  @around(shown.flat_map(crate => crate.share()), shown.size, tenths)
}

fn Batch.around(self, voyages: [List<Row>]) -> Text {
  @print([row("UNB/B")] + voyages.flat_map(rows => rows) + [row("UNZ/{voyages.size}/B")])
}

fn Batch.text(self) -> Text { @around(@voyages.map(voyage => voyage.rows())) }

fn Batch.share(self) -> Text {
  shown = @voyages.map(voyage => voyage.share()).filter(rows => not rows.is_empty())
  if shown.is_empty() { "" } else { @around(shown) }
}

fn compare_with_model(batches: [Batch], chunk_size: Int) {
  input = batches.map(batch => batch.text()).join("")
  output = filtered(input, chunk_size: chunk_size).output
  expect output == batches.map(batch => batch.share()).join("")
  expect not output.contains("SECRET")
  expect filtered(output).output == output
}

test "the filter agrees with the model" (batches: Batches, chunk: u8) {
  compare_with_model(batches, Int(chunk) + 1)
}

// Generated lists are mostly short, so they seldom put several of our boxes on one voyage.
fn busy_batch(edit rng: random.Rng) -> Batch {
  var voyages = List<Voyage>()
  for _ in 0..3 {
    var crates = List<Crate>()
    for _ in 0..rng.below(6) { crates.push(random_crate(edit rng)) }
    voyages.push(Voyage { crates, has_totals: rng.below(4) > 0 })
  }

  Batch { voyages, has_advice: rng.below(2) == 0, has_line_breaks: rng.below(2) == 0 }
}

fn random_crate(edit rng: random.Rng) -> Crate {
  owners: List<List<Owner>> = [[:msk], [:msk], [:msk, :msk], [:cma], [:msk, :cma], [:blank], []]
  Crate {
    owners: owners[rng.below(owners.size)],
    is_stowed: rng.below(3) > 0,
    is_bundle: rng.below(8) == 0,
    tenths: if rng.below(8) == 0 { none } else { u16(rng.below(65_536)) },
    words: [Mark.all[rng.below(Mark.all.size)], Mark.all[rng.below(Mark.all.size)]],
  }
}

test "the filter agrees with the model on busy voyages" (seed: u64) {
  var rng = random.new(seed)
  compare_with_model([busy_batch(edit rng), busy_batch(edit rng)], rng.below(100) + 1)
}

// A share is its own share only if it's well formed and its trailers are right.
fn lose_each_segment(batch: Batch) {
  rules = baplie()
  lines = Batch { ..batch, has_line_breaks: true }.text().lines().map(line => "{line}\n")
  for lost in 0..lines.size {
    // Without that segment, a box that named two owners, or was a bundle, is plainly ours.
    if lines[lost].starts_with("NAD") or lines[lost].starts_with("EQD") { continue }
    input = lines[..lost].join("") + lines[lost + 1..].join("")
    output = filtered(input, rules).output catch Damage { .. } { continue }
    expect not output.contains("SECRET")
    expect filtered(output, rules).output == output
  }
}

test "losing any one segment gives away nothing" (batch: Batch) { lose_each_segment(batch) }

test "nor does it on busy voyages" {
  var rng = random.new(each(0..20))
  lose_each_segment(busy_batch(edit rng))
}

test "a changed byte leads to a refusal or a well-formed share" (batch: Batch, at: u16, byte: u8) {
  var input = batch.text().into_bytes()
  input[Int(at) % input.size] = byte
  output = filtered(input).output catch Damage { .. } { return }
  expect filtered(output).output == output
}
