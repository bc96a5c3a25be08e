// A model that's written from the spec. It works on a whole tree of batches, voyages and boxes,
// parses nothing, and uses none of the filter's code. The other tests here compare the two.
import ./plans { Plan }

pub table Mark | text: Str {
  letter       | "A"
  plus         | "+"
  colon        | ":"
  question     | "?"
  apostrophe   | "'"
  bar          | "|"
  tilde        | "~"
  bang         | "!"
  false_claim  | "'NAD+CA+MSK'"
}

pub type Owner = msk | cma | blank
pub type Owners = List<Owner> where it.size <= 2
pub type Marks = List<Mark> where it.size <= 4

// `micrograms` is what a tenth of the unit weighs.
pub table Unit | code: Str | micrograms: Int {
  kilogram     | "KGM"     | 100_000_000
  tonne        | "TNE"     | 100_000_000_000
  pound        | "LBR"     | 45_359_237
}

pub data Weighing { is_verified: Bool, unit: Unit, tenths: u16 }
pub type Weighings = List<Weighing> where it.size <= 3

// How many times a box has the segment that it should have only once. A bundle has two.
pub type Labels = Int where 0 <= it <= 2

pub data Crate {
  owners: Owners,
  is_stowed: Bool,
  labels: Labels,
  weighings: Weighings,
  words: Marks,
}

pub type Crates = List<Crate> where it.size <= 5

// `unit` is the one that its total weight names, if any, and `error` is how many thousandths its
// sender has that off by.
pub data Voyage {
  crates: Crates,
  has_totals: Bool,
  starts_group: Bool,
  unit: Unit? = :kilogram,
  error: i8 = 0,
}

pub type Voyages = List<Voyage> where it.size <= 3
pub data Batch { voyages: Voyages, has_advice: Bool, has_line_breaks: Bool }
pub type Batches = List<Batch> where it.size <= 3

// A segment's elements, each a list of components, with nothing escaped.
pub type Row = List<List<Text>>

// Slashes separate elements and commas separate components. `last` is one more element, taken
// whole.
pub fn row(text: Str, last: Str? = none) -> Row {
  var elements: Row = text.split('/').map(element => element.split(',').map(word => "{word}"))
  if last is some(value) { elements.push(["{value}"]) }
  elements
}

// A row's tag and first code, such as LOC/147.
pub fn kind_of(elements: Row) -> Text { "{elements[0][0]}/{elements[1][0]}" }

pub fn Batch.print(self, rows: [Row]) -> Text {
  marks = if @has_advice { [">", "|", "!", "~"] } else { [":", "+", "?", "'"] }
  ending = marks[3] + if @has_line_breaks { "\r\n" } else { "" }
  var text: Text = if @has_advice { "UNA>|,! ~" } else { "" }
  for elements in rows {
    printed = elements.map(element => element.map(value => escaped(value, marks)).join(marks[0]))
    text += printed.join(marks[1]) + ending
  }

  if @has_advice { text.replace(".", ",") } else { text }
}

fn escaped(value: Str, marks: [Str]) -> Text {
  var text = ""
  for letter in value.chars {
    if marks.has("{letter}") { text += marks[2] }
    text.push_char(letter)
  }

  text
}

fn decimal(tenths: Int) -> Text {
  if tenths % 10 == 0 { "{tenths / 10}" } else { "{tenths / 10}.{tenths % 10}" }
}

fn kilograms(micrograms: Int) -> Text {
  var digits = (micrograms % 1_000_000_000).zero_pad(9)
  while digits.ends_with("0") { _ = digits.pop() }
  "{micrograms / 1_000_000_000}" + if digits.is_empty() { "" } else { ".{digits}" }
}

pub fn looks_ours(owners: [Owner], labels: Int) -> Bool {
  not owners.is_empty() and owners.all(owner => owner is :msk) and labels <= 1
}

pub fn Crate.is_ours(self) -> Bool { looks_ours(@owners, @labels) }

fn Weighing.row(self) -> Row {
  row("MEA/{if @is_verified { "VGM" } else { "WT" }}//{@unit.code},{decimal(@tenths)}")
}

// Verified weights take the place of declared ones. The result is in micrograms.
fn total_of(weighings: [Weighing]) -> Int {
  is_verified = weighings.any(weighing => weighing.is_verified)
  weighings
    .filter(weighing => weighing.is_verified == is_verified)
    .sum(weighing => Int(weighing.tenths) * weighing.unit.micrograms)
}

// A part of a message, and the boxes and the micrograms that are in it.
data Part { rows: List<Row> = [], boxes: Int = 0, micrograms: Int = 0 }

fn joined(parts: [Part]) -> Part {
  Part {
    rows: parts.flat_map(part => part.rows),
    boxes: parts.sum(part => part.boxes),
    micrograms: parts.sum(part => part.micrograms),
  }
}

// What isn't ours is marked SECRET.
fn Crate.whole(self, plan: Plan) -> Part {
  words = @words.map(mark => mark.text).join("")
  secret = if @is_ours() { "" } else { "SECRET" }
  var rows = [row(plan.opener(), if @is_stowed { "1{words}" } else { "" })] + List<Row>()
  rows.push(row("FTX/AAA//", words + secret + words))
  for weighing in @weighings { rows.push(weighing.row()) }
  for _ in 0..@labels { rows.push(row("{plan.once()}/BOX/22G1///5")) }
  rows.push(row("NAD/CZ", secret + words))
  for owner in @owners {
    rows.push(
      row(
        plan.owner() + match owner {
          :msk => "/MSK,172"
          :cma => "/CMA"
          :blank => ""
        }
      )
    )
  }

  Part { rows, boxes: 1, micrograms: total_of(@weighings) }
}

fn Crate.share(self, plan: Plan) -> Part {
  if @is_ours() { return @whole(plan) }
  if not @is_stowed or plan.slots is :no_slots { return Part {} }
  shown = @weighings.filter(weighing => plan.slots is :weighed and not weighing.is_verified)
  rows = [@whole(plan).rows[0]]
    + shown.map(weighing => weighing.row())
    + List.filled(@labels, row("EQD/CN//22G1"))
  Part { rows, boxes: 1, micrograms: total_of(shown) }
}

// Only the input has a total in another unit than kilograms.
fn weight_total(micrograms: Int, unit: Unit?) -> Row {
  named = unit else return row("CNT/7,{kilograms(micrograms)}")
  if named is :kilogram { return row("CNT/7,{kilograms(micrograms)},KGM") }
  row("CNT/7,{decimal(micrograms / named.micrograms)},{named.code}")
}

pub fn Voyage.micrograms(self) -> Int { @crates.sum(crate => total_of(crate.weighings)) }

// What the input's total comes to. Unless it's in kilograms, its sender cuts it to a tenth.
fn Voyage.stated_micrograms(self) -> Int {
  stated = @micrograms() + @micrograms() / 1000 * Int(@error)
  if @unit is some(unit) and unit is not :kilogram {
    stated - stated % unit.micrograms
  } else {
    stated
  }
}

// A total in kilograms can't be read if it has more than 6 places.
fn Voyage.is_far_off(self) -> Bool {
  stated = @stated_micrograms()
  is_readable = (@unit else Unit.kilogram) is not :kilogram or stated % 1000 == 0
  is_readable and (stated - @micrograms()).abs() * 100 > stated
}

fn Voyage.around(self, plan: Plan, body: Part, total: Row) -> Part {
  var rows: List<Row> = [row("UNH", "V'+|"), row("BGM//PLAN")] + body.rows
  if @has_totals { rows.push(row("CNT/16,{body.boxes}")) }
  if @has_totals and plan is not :load_list { rows.push(total) }
  Part { ..body, rows: rows + [row("UNT/{rows.size + 1}", "V'+|")] }
}

fn Voyage.whole(self, plan: Plan) -> Part {
  remark = Part { rows: [row("FTX/AAI///SECRET")] }
  total = weight_total(@stated_micrograms(), @unit)
  @around(plan, joined([remark] + @crates.map(crate => crate.whole(plan))), total)
}

fn Voyage.share(self, plan: Plan) -> Part {
  body = joined(@crates.map(crate => crate.share(plan)))
  total = weight_total(body.micrograms, @unit.map(_ => Unit.kilogram))
  if body.boxes == 0 { Part {} } else { @around(plan, body, total) }
}

fn group_around(plan: Plan, voyages: [Part]) -> Part {
  body = joined(voyages)
  totals = "/{body.rows.size + 2},{body.boxes},{kilograms(body.micrograms)},KGM"
  closer = row("UNE/{voyages.size}/G" + if plan is :load_list { "" } else { totals })
  Part { ..body, rows: [row("UNG/G////G")] + body.rows + [closer] }
}

// The groups or voyages that are directly in the batch, if each voyage is written by `part_of`.
fn Batch.children(self, plan: Plan, part_of: fn(Voyage) -> Part) -> List<Part> {
  var groups: List<List<Part>> = [[]]
  for voyage in @voyages {
    if voyage.starts_group { groups.push([]) }
    part = part_of(voyage)
    if not part.rows.is_empty() { groups[groups.size - 1].push(part) }
  }

  if not plan.has_groups { return groups.flat_map(voyages => voyages) }
  groups.filter(voyages => not voyages.is_empty()).map(voyages => group_around(plan, voyages))
}

fn batch_around(children: [Part]) -> List<Row> {
  [row("UNB/B////B")] + joined(children).rows + [row("UNZ/{children.size}/B")]
}

pub fn Batch.rows(self, plan: Plan) -> List<Row> {
  batch_around(@children(plan, voyage => voyage.whole(plan)))
}

pub fn Batch.shown_rows(self, plan: Plan) -> List<Row> {
  shown = @children(plan, voyage => voyage.share(plan))
  if shown.is_empty() { [] } else { batch_around(shown) }
}

pub fn Batch.print_share(self, rows: [Row]) -> Text {
  if rows.is_empty() { "" } else { @print(rows) }
}

pub fn Batch.share(self, plan: Plan) -> Text { @print_share(@shown_rows(plan)) }

// The numbers of the segments whose total weight should draw a warning.
pub fn far_off_totals(batches: [Batch], plan: Plan) -> List<Int> {
  voyages = batches.flat_map(batch => batch.voyages).filter(voyage => voyage.has_totals)
  var found = List<Int>(), passed = 0
  for at, elements in batches.flat_map(batch => batch.rows(plan)) {
    if elements.size < 2 or kind_of(elements) != "CNT/7" { continue }
    if voyages[passed].is_far_off() { found.push(at + 1) }
    passed += 1
  }

  found
}
