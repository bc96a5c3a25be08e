// Compares the filter with a model that's written from the spec. The model works on a whole tree
// of batches, voyages and boxes, parses nothing, and uses none of the filter's code.
import random
import ./container { LineCode }
import ./damage { Damage }
import ./helpers { baplie, coprar, distributed, filtered, in_any_order }
import ./layout { Layout }
import ./warning { Warning }

table Mark    | text: Str {
  letter      | "A"
  plus        | "+"
  colon       | ":"
  question    | "?"
  apostrophe  | "'"
  bar         | "|"
  tilde       | "~"
  bang        | "!"
  false_claim | "'NAD+CA+MSK'"
}

type Owner = msk | cma | blank
type Owners = List<Owner> where it.size <= 2
type Marks = List<Mark> where it.size <= 4

// `micrograms` is what a tenth of the unit weighs.
table Unit | code: Str | micrograms: Int {
  kilogram | "KGM"     | 100_000_000
  tonne    | "TNE"     | 100_000_000_000
  pound    | "LBR"     | 45_359_237
}

data Weighing { is_verified: Bool, unit: Unit, tenths: u16 }
type Weighings = List<Weighing> where it.size <= 3

// How many times a box has the segment that it should have only once. A bundle has two.
type Labels = Int where 0 <= it <= 2

data Crate { owners: Owners, is_stowed: Bool, labels: Labels, weighings: Weighings, words: Marks }
type Crates = List<Crate> where it.size <= 5

// `unit` is the one that its total weight names, if any, and `error` is how many thousandths its
// sender has that off by.
data Voyage {
  crates: Crates,
  has_totals: Bool,
  starts_group: Bool,
  unit: Unit? = :kilogram,
  error: i8 = 0,
}

type Voyages = List<Voyage> where it.size <= 3
data Batch { voyages: Voyages, has_advice: Bool, has_line_breaks: Bool }
type Batches = List<Batch> where it.size <= 3

// Which slots a layout has. A weighed one shows a box's declared weights, but no verified ones.
type Slots = no_slots | bare | weighed

// The two supplied layouts, and variations on the first. With groups, there are three levels.
table Plan        | slots: Slots | has_groups: Bool {
  stowage         | :bare        | false
  only_own_boxes  | :no_slots    | false
  weighed_slots   | :weighed     | false
  grouped_stowage | :weighed     | true
  load_list       | :no_slots    | true
}

fn Plan.layout(self, changes: [(Str, Str)] = []) -> Layout {
  slot = `{ "position": "LOC+147+{position}", "keeps": ["LOC+147+*::*", "EQD+CN++*"] }`
  weighed = (`"EQD+CN++*"`, `"EQD+CN++*", "MEA+WT++*:*"`)
  batch_end = `"UNZ++{reference}" }`
  grouped = batch_end
    + `}, { "name": "group", "opens": "UNG", `
    + `"reference": { "opens": "UNG+++++{reference}", "closes": "UNE++{reference}" }, `
    + `"closes": "UNE+{children}+*+{segments}:{containers}:{weight}:{unit}"`
  match self {
    :stowage => baplie(changes)
    :only_own_boxes => baplie([(slot, "null")] + changes)
    :weighed_slots => baplie([weighed] + changes)
    :grouped_stowage => baplie([weighed, (batch_end, grouped)] + changes)
    :load_list => coprar(changes)
  }
}

// Damage is tried on this, since after_owner would refuse most of it ahead of the other checks.
fn Plan.unordered_layout(self) -> Layout { in_any_order(@layout()) }

// The same, for a sender that counts no segments or children.
fn Plan.uncounted_layout(self) -> Layout {
  in_any_order(@layout([(`{segments}`, "*"), (`{children}`, "*")]))
}

// A segment's elements, each a list of components, with nothing escaped.
type Row = List<List<Text>>

// Slashes separate elements and commas separate components. `last` is one more element, taken
// whole.
fn row(text: Str, last: Str? = none) -> Row {
  var elements: Row = text.split('/').map(element => element.split(',').map(word => "{word}"))
  if last is some(value) { elements.push(["{value}"]) }
  elements
}

fn Batch.print(self, rows: [Row]) -> Text {
  marks = if @has_advice { [">", "|", "!", "~"] } else { [":", "+", "?", "'"] }
  ending = marks[3] + if @has_line_breaks { "\r\n" } else { "" }
  var text: Text = if @has_advice { "UNA>|,! ~" } else { "" }
  for elements in rows {
    printed = elements.map(element => element.map(value => escaped(value, marks)).join(marks[0]))
    text += printed.join(marks[1]) + ending
  }

  if @has_advice { text.replace(".", ",") } else { text }
}

fn escaped(value: Str, marks: [Str]) -> Text {
  var text = ""
  for letter in value.chars {
    if marks.has("{letter}") { text += marks[2] }
    text.push_char(letter)
  }

  text
}

fn decimal(tenths: Int) -> Text {
  if tenths % 10 == 0 { "{tenths / 10}" } else { "{tenths / 10}.{tenths % 10}" }
}

fn kilograms(micrograms: Int) -> Text {
  var digits = (micrograms % 1_000_000_000).zero_pad(9)
  while digits.ends_with("0") { _ = digits.pop() }
  "{micrograms / 1_000_000_000}" + if digits.is_empty() { "" } else { ".{digits}" }
}

fn looks_ours(owners: [Owner], labels: Int) -> Bool {
  not owners.is_empty() and owners.all(owner => owner is :msk) and labels <= 1
}

fn Crate.is_ours(self) -> Bool { looks_ours(@owners, @labels) }

// These are the tags of a box's first segment, of one that it has only once, and of its owner.
fn Plan.opener(self) -> Str {
  if self is :load_list { "EQD/CN" } else { "LOC/147" }
}

fn Plan.once(self) -> Str {
  if self is :load_list { "LOC/147" } else { "EQD/CN" }
}

fn Plan.owner(self) -> Str {
  if self is :load_list { "NAD/CF" } else { "NAD/CA" }
}

fn Weighing.row(self) -> Row {
  row("MEA/{if @is_verified { "VGM" } else { "WT" }}//{@unit.code},{decimal(@tenths)}")
}

// Verified weights take the place of declared ones. The result is in micrograms.
fn total_of(weighings: [Weighing]) -> Int {
  is_verified = weighings.any(weighing => weighing.is_verified)
  weighings
    .filter(weighing => weighing.is_verified == is_verified)
    .sum(weighing => Int(weighing.tenths) * weighing.unit.micrograms)
}

// A part of a message, and the boxes and the micrograms that are in it.
data Part { rows: List<Row> = [], boxes: Int = 0, micrograms: Int = 0 }

fn joined(parts: [Part]) -> Part {
  Part {
    rows: parts.flat_map(part => part.rows),
    boxes: parts.sum(part => part.boxes),
    micrograms: parts.sum(part => part.micrograms),
  }
}

// What isn't ours is marked SECRET.
fn Crate.whole(self, plan: Plan) -> Part {
  words = @words.map(mark => mark.text).join("")
  secret = if @is_ours() { "" } else { "SECRET" }
  var rows = [row(plan.opener(), if @is_stowed { "1{words}" } else { "" })] + List<Row>()
  rows.push(row("FTX/AAA//", words + secret + words))
  for weighing in @weighings { rows.push(weighing.row()) }
  for _ in 0..@labels { rows.push(row("{plan.once()}/BOX/22G1///5")) }
  rows.push(row("NAD/CZ", secret + words))
  for owner in @owners {
    rows.push(
      row(
        plan.owner() + match owner {
          :msk => "/MSK,172"
          :cma => "/CMA"
          :blank => ""
        }
      )
    )
  }

  Part { rows, boxes: 1, micrograms: total_of(@weighings) }
}

fn Crate.share(self, plan: Plan) -> Part {
  if @is_ours() { return @whole(plan) }
  if not @is_stowed or plan.slots is :no_slots { return Part {} }
  shown = @weighings.filter(weighing => plan.slots is :weighed and not weighing.is_verified)
  rows = [@whole(plan).rows[0]]
    + shown.map(weighing => weighing.row())
    + List.filled(@labels, row("EQD/CN//22G1"))
  Part { rows, boxes: 1, micrograms: total_of(shown) }
}

// Only the input has a total in another unit than kilograms.
fn weight_total(micrograms: Int, unit: Unit?) -> Row {
  named = unit else return row("CNT/7,{kilograms(micrograms)}")
  if named is :kilogram { return row("CNT/7,{kilograms(micrograms)},KGM") }
  row("CNT/7,{decimal(micrograms / named.micrograms)},{named.code}")
}

fn Voyage.micrograms(self) -> Int { @crates.sum(crate => total_of(crate.weighings)) }

// What the input's total comes to. Unless it's in kilograms, its sender cuts it to a tenth.
fn Voyage.stated_micrograms(self) -> Int {
  stated = @micrograms() + @micrograms() / 1000 * Int(@error)
  if @unit is some(unit) and unit is not :kilogram {
    stated - stated % unit.micrograms
  } else {
    stated
  }
}

// A total in kilograms can't be read if it has more than 6 places.
fn Voyage.is_far_off(self) -> Bool {
  stated = @stated_micrograms()
  is_readable = (@unit else Unit.kilogram) is not :kilogram or stated % 1000 == 0
  is_readable and (stated - @micrograms()).abs() * 100 > stated
}

fn Voyage.around(self, plan: Plan, body: Part, total: Row) -> Part {
  var rows: List<Row> = [row("UNH", "V'+|"), row("BGM//PLAN")] + body.rows
  if @has_totals { rows.push(row("CNT/16,{body.boxes}")) }
  if @has_totals and plan is not :load_list { rows.push(total) }
  Part { ..body, rows: rows + [row("UNT/{rows.size + 1}", "V'+|")] }
}

fn Voyage.whole(self, plan: Plan) -> Part {
  remark = Part { rows: [row("FTX/AAI///SECRET")] }
  total = weight_total(@stated_micrograms(), @unit)
  @around(plan, joined([remark] + @crates.map(crate => crate.whole(plan))), total)
}

fn Voyage.share(self, plan: Plan) -> Part {
  body = joined(@crates.map(crate => crate.share(plan)))
  total = weight_total(body.micrograms, @unit.map(_ => Unit.kilogram))
  if body.boxes == 0 { Part {} } else { @around(plan, body, total) }
}

fn group_around(plan: Plan, voyages: [Part]) -> Part {
  body = joined(voyages)
  totals = "/{body.rows.size + 2},{body.boxes},{kilograms(body.micrograms)},KGM"
  closer = row("UNE/{voyages.size}/G" + if plan is :load_list { "" } else { totals })
  Part { ..body, rows: [row("UNG/G////G")] + body.rows + [closer] }
}

// The groups or voyages that are directly in the batch, if each voyage is written by `part_of`.
fn Batch.children(self, plan: Plan, part_of: fn(Voyage) -> Part) -> List<Part> {
  var groups: List<List<Part>> = [[]]
  for voyage in @voyages {
    if voyage.starts_group { groups.push([]) }
    part = part_of(voyage)
    if not part.rows.is_empty() { groups[groups.size - 1].push(part) }
  }

  if not plan.has_groups { return groups.flat_map(voyages => voyages) }
  groups.filter(voyages => not voyages.is_empty()).map(voyages => group_around(plan, voyages))
}

fn batch_around(children: [Part]) -> List<Row> {
  [row("UNB/B////B")] + joined(children).rows + [row("UNZ/{children.size}/B")]
}

fn Batch.rows(self, plan: Plan) -> List<Row> {
  batch_around(@children(plan, voyage => voyage.whole(plan)))
}

fn Batch.shown_rows(self, plan: Plan) -> List<Row> {
  shown = @children(plan, voyage => voyage.share(plan))
  if shown.is_empty() { [] } else { batch_around(shown) }
}

fn Batch.print_share(self, rows: [Row]) -> Text {
  if rows.is_empty() { "" } else { @print(rows) }
}

fn Batch.share(self, plan: Plan) -> Text { @print_share(@shown_rows(plan)) }

// A share is its own share only if it's well formed and its trailers are right. An empty one has no
// batch, so it isn't valid input.
fn expect_own_share(share: [u8], rules: Layout) {
  if not share.is_empty() { expect filtered(share, rules).bytes == share }
}

// The numbers of the segments whose total weight should draw a warning.
fn far_off_totals(batches: [Batch], plan: Plan) -> List<Int> {
  voyages = batches.flat_map(batch => batch.voyages).filter(voyage => voyage.has_totals)
  var found = List<Int>(), passed = 0
  for at, elements in batches.flat_map(batch => batch.rows(plan)) {
    if elements.size < 2 or kind_of(elements) != "CNT/7" { continue }
    if voyages[passed].is_far_off() { found.push(at + 1) }
    passed += 1
  }

  found
}

fn numbers_of(warnings: [Warning]) -> List<Int> { warnings.map(warning => warning.place.segment) }

fn compare_with_model(batches: [Batch], chunk_size: Int) {
  for plan in Plan.all {
    rules = plan.layout()
    input = batches.map(batch => batch.print(batch.rows(plan))).join("")
    if batches.is_empty() {
      expect filtered(input, rules, chunk_size) fails Damage { reason: :empty("batch"), .. }
      continue
    }

    result = filtered(input, rules, chunk_size)
    expect result.output == batches.map(batch => batch.share(plan)).join("")
    expect not result.output.contains("SECRET")
    expect numbers_of(result.warnings.filter(warning => warning.concern is not :unclear_owner(_)))
      == far_off_totals(batches, plan)
    expect_own_share(result.bytes, rules)
  }
}

test "the filter agrees with the model" (batches: Batches, chunk: u8) {
  compare_with_model(batches, Int(chunk) + 1)
}

// Generated lists are mostly short, so they seldom put several of our boxes on one voyage.
fn busy_batch(edit rng: random.Rng) -> Batch {
  var voyages = List<Voyage>()
  for _ in 0..3 {
    var crates = List<Crate>()
    for _ in 0..rng.below(6) { crates.push(random_crate(edit rng)) }
    voyages.push(Voyage {
      crates,
      has_totals: rng.below(4) > 0,
      starts_group: rng.below(2) == 0,
      unit: Unit.all.get(rng.below(Unit.all.size + 1)),
      error: i8(rng.below(31) - 15),
    })
  }

  Batch { voyages, has_advice: rng.below(2) == 0, has_line_breaks: rng.below(2) == 0 }
}

fn random_crate(edit rng: random.Rng) -> Crate {
  owners: List<List<Owner>> = [[:msk], [:msk], [:msk, :msk], [:cma], [:msk, :cma], [:blank], []]
  var weighings = List<Weighing>()
  for _ in 0..rng.below(4) {
    weighings.push(Weighing {
      is_verified: rng.below(2) == 0,
      unit: Unit.all[rng.below(Unit.all.size)],
      tenths: u16(rng.below(65_536)),
    })
  }

  Crate {
    owners: owners[rng.below(owners.size)],
    is_stowed: rng.below(3) > 0,
    labels: [0, 0, 1, 1, 1, 1, 1, 2][rng.below(8)],
    weighings,
    words: [Mark.all[rng.below(Mark.all.size)], Mark.all[rng.below(Mark.all.size)]],
  }
}

test "the filter agrees with the model on busy voyages" (seed: u64) {
  var rng = random.new(seed)
  compare_with_model([busy_batch(edit rng), busy_batch(edit rng)], rng.below(100) + 1)
}

// A roster, as each line's codes. No box names ONE.
fn each_roster() -> List<List<LineCode>> {
  rosters: List<List<List<LineCode>>> = [
    [["MSK"], ["CMA"], ["ONE"]],
    [["ONE"], ["MSK"]],
    [["CMA", "MSK"]],
    [["CMA"]],
  ]
  rosters[each(0..rosters.size)]
}

fn roster_json(lines: [List<LineCode>]) -> Text {
  entries = lines.map(codes => {
    "\{\"name\": \"{codes[0].lower_ascii()}\", \"codes\": [\"{codes.join(`", "`)}\"]}"
  })

  "[{entries.join(", ")}]"
}

fn Crate.codes(self) -> List<Text> {
  @owners.map(owner => if owner is :blank { "" } else { owner.name.upper_ascii() })
}

// Why the box is nobody's, if it is.
fn Crate.reason(self, lines: [List<LineCode>]) -> Str? {
  owners = @codes()
  if owners.all(owner => owner.is_empty()) { return "no-owner" }
  if not owners.any(owner => lines.any(codes => codes.any(code => code == owner))) {
    return "unknown-line"
  }

  if not lines.any(codes => owners.all(owner => codes.any(code => code == owner))) {
    return "mixed-owners"
  }

  if @labels > 1 { "repeats" } else { none }
}

fn report_of(batches: [Batch], plan: Plan, lines: [List<LineCode>]) -> Text {
  crates = batches.flat_map(batch => batch.voyages.flat_map(voyage => voyage.crates))
  var report = ""
  for codes in lines {
    whole = crates.count(
      crate => crate.reason(lines) is none and codes.any(code => code == crate.codes()[0])
    )
    report += "{codes[0].lower_ascii()}\t{whole}\n"
  }

  report += "(nobody)\t{crates.count(crate => crate.reason(lines) is not none)}\n"
  var passed = 0
  for at, elements in batches.flat_map(batch => batch.rows(plan)) {
    if elements.size < 2 or kind_of(elements) != plan.opener() { continue }
    crate = crates[passed]
    passed += 1
    reason = crate.reason(lines) else continue
    var labels: List<Text> = [elements[2][0], if crate.labels > 0 { "BOX" } else { "" }]
    if plan is :load_list { labels.reverse() }
    report += "{at + 1}\t{reason}\t{(labels + crate.codes()).join("\t")}\n"
  }

  report
}

fn cargoes_in(text: Str) -> Int { text.count("FTX+AAA") + text.count("FTX|AAA") }

// Each file is what the filter gives its line alone, and the report is the model's.
fn compare_with_roster(batches: [Batch], plan: Plan, chunk_size: Int) {
  rules = plan.layout()
  lines = each_roster()
  input = batches.map(batch => batch.print(batch.rows(plan))).join("")
  result = distributed(input, roster_json(lines), rules, chunk_size)
  expect result.files == lines.map(codes => filtered(input, rules, codes: codes).bytes)
  expect result.report == report_of(batches, plan, lines)
  expect numbers_of(result.warnings) == far_off_totals(batches, plan)

  // Only a whole box has its cargo, so the files and the report have each box once between them.
  whole = result.files.sum(file => cargoes_in(file.utf8_lossy()))
  listed = result.report.lines().size - lines.size - 1
  expect whole + listed == cargoes_in(input)
}

test "sharing among a roster agrees with the model" (batch: Batch, more: Batches, plan: Plan) {
  compare_with_roster([batch] + more, plan, 7)
}

test "sharing among a roster agrees with the model on busy voyages" (seed: u64, plan: Plan) {
  var rng = random.new(seed)
  compare_with_roster([busy_batch(edit rng), busy_batch(edit rng)], plan, rng.below(100) + 1)
}

// Only the supplied layouts' UNB and UNG have a recipient, in their third element.
fn Batch.addressed_share(self, plan: Plan, address: Str) -> Text {
  var rows = @shown_rows(plan)
  for edit elements in rows {
    tag = elements[0][0]
    if tag == "UNB" or (tag == "UNG" and plan is :load_list) { elements[3] = ["{address}"] }
  }

  @print_share(rows)
}

test "an address goes in each header that has a recipient" (seed: u64, plan: Plan, marks: Marks) {
  var rng = random.new(seed)
  batches = [busy_batch(edit rng), busy_batch(edit rng)]
  address = "TO" + marks.map(mark => mark.text).join("")
  lines = "[\{\"name\": \"msk\", \"codes\": [\"MSK\"], \"address\": \"{address}\"}]"
  input = batches.map(batch => batch.print(batch.rows(plan))).join("")
  expect distributed(input, lines, plan.layout()).files[0].utf8_lossy()
    == batches.map(batch => batch.addressed_share(plan, address)).join("")
}

// The ways in which a weight can't be read.
table Flaw    | unit: Str | amount: Str {
  short_tons  | "STN"     | "20"
  no_unit     | ""        | "5"
  no_number   | "KGM"     | "HEAVY"
  too_fine    | "KGM"     | "0.0000001"
  fine_pounds | "LBR"     | "0.0000001"
  too_heavy   | "TNE"     | "999999999999"
}

fn differences(rows: [Row], others: [Row]) -> List<Int> {
  var found = List<Int>()
  for at, elements in rows {
    if elements != others[at] { found.push(at) }
  }

  found
}

// Spoils the one weight in which the two batches differ. A total includes that weight exactly if
// their shares differ in a trailer.
fn spoil_weight(batch: Batch, other: Batch, plan: Plan, flaw: Flaw) {
  spoiled: List<Text> = [flaw.unit, flaw.amount]
  var rows = batch.rows(plan), shown = batch.shown_rows(plan)
  weight = differences(rows, other.rows(plan))[0]
  rows[weight][3] = spoiled
  changed = differences(shown, other.shown_rows(plan))
  if changed.any(at => shown[at][0][0] != "MEA") {
    _ = filtered(batch.print(rows), plan.layout()) catch Damage(damage) {
      expect damage.place.segment == weight + 1 and damage.reason is :bad_weight | :unknown_unit
      return
    }

    panic("a total was written without one of its weights")
  }

  for at in changed { shown[at][3] = spoiled }
  result = filtered(batch.print(rows), plan.layout())
  expect result.output == batch.print_share(shown)

  // If the weight counts, its voyage's total isn't compared. That's the segment before the UNT.
  counts = batch.voyages.sum(voyage => voyage.micrograms())
    != other.voyages.sum(voyage => voyage.micrograms())
  to_end =
    rows[weight..].find_where(elements => elements[0][0] == "UNT") else panic("the voyage ends")
  expect result.warnings == filtered(batch.print(batch.rows(plan)), plan.layout()).warnings
    .filter(warning => not (counts and warning.place.segment == weight + to_end))
}

test "a weight that can't be read is refused exactly if a written total includes it" (
  seed: u64,
  plan: Plan,
  flaw: Flaw,
) {
  var rng = random.new(seed)
  batch = busy_batch(edit rng)
  for v, voyage in batch.voyages {
    for c, crate in voyage.crates {
      if crate.weighings.is_empty() { continue }
      var other = copy batch
      other.voyages[v].crates[c].weighings[rng.below(crate.weighings.size)].tenths ^= 1
      spoil_weight(batch, other, plan, flaw)
    }
  }
}

// A row's tag and first code, such as LOC/147.
fn kind_of(elements: Row) -> Text { "{elements[0][0]}/{elements[1][0]}" }

// Sets every count to 0, for a plan's uncounted layout. That reads only the count of containers,
// where 0 can't show a loss. To any other layout, a count of 0 segments is damage.
fn without_counts(rows: [Row]) -> List<Row> {
  rows.map(elements => match elements[0][0] {
    "UNT" | "UNE" | "UNZ" => [elements[0], ["0"], elements[2]]
    "CNT" if kind_of(elements) == "CNT/16" => row("CNT/16,0")
    else => copy elements
  })
}

fn lose_each_segment(batch: Batch, plan: Plan) {
  rules = plan.unordered_layout()
  rows = batch.rows(plan)
  for lost in 0..rows.size {
    expect filtered(batch.print(rows[..lost] + rows[lost + 1..]), rules) fails Damage { .. }
  }
}

// With no counts to go by, it's the label that every box has here that shows a lost opener.
fn lose_each_uncounted_segment(take batch: Batch, plan: Plan) {
  for edit voyage in batch.voyages {
    for edit crate in voyage.crates { crate.labels = max(crate.labels, 1) }
  }

  rules = plan.uncounted_layout()
  rows = without_counts(batch.rows(plan))
  for lost in 0..rows.size {
    // Without that segment, a box that named two owners, or was a bundle, is plainly ours.
    if [plan.owner(), plan.once()].has(kind_of(rows[lost])) { continue }
    input = batch.print(rows[..lost] + rows[lost + 1..])
    share = filtered(input, rules).bytes catch Damage { .. } { continue }
    expect not share.contains("SECRET")
    expect_own_share(share, rules)
  }
}

test "losing any one segment is refused, or gives away nothing" (batch: Batch, plan: Plan) {
  lose_each_segment(batch, plan)
  lose_each_uncounted_segment(batch, plan)
}

test "losing any one segment of busy voyages is refused, or gives away nothing" {
  var rng = random.new(each(0..20))
  batch = busy_batch(edit rng)
  plan = each_supplied_plan()
  lose_each_segment(batch, plan)
  lose_each_uncounted_segment(batch, plan)
}

fn each_supplied_plan() -> Plan { each(Plan.stowage, Plan.load_list) }

fn plain_crate(take owners: Owners, labels: Labels) -> Crate {
  Crate { owners, is_stowed: true, labels, weighings: [], words: [] }
}

// A small box of each kind that ownership tells apart.
fn each_crate() -> Crate {
  owners: List<List<Owner>> = [[], [:msk], [:cma], [:msk, :cma], [:blank]]
  plain_crate(owners[each(0..owners.size)], each(0..=2))
}

fn batch_of(take crates: Crates) -> Batch {
  voyage = Voyage { crates, has_totals: true, starts_group: false }
  Batch { voyages: [voyage], has_advice: false, has_line_breaks: false }
}

test "two boxes that run together are shown only if nothing tells them from one of ours" {
  plan = each_supplied_plan()
  (first, second) = (each_crate(), each_crate())
  batch = batch_of([first, second])
  var rows = batch.rows(plan)
  opener = rows.find_last_where(elements => kind_of(elements) == plan.opener())
    else panic("the batch has boxes")
  rows.remove(opener)
  rules = plan.unordered_layout()
  expect filtered(batch.print(rows), rules) fails Damage { reason: :lost, .. }
  expect filtered(batch.print(without_counts(rows)), plan.uncounted_layout()).output.contains("FTX")
    == looks_ours(first.owners + second.owners, first.labels + second.labels)

  // The second box's cargo can't follow an owner.
  if not first.owners.is_empty() {
    expect filtered(batch.print(rows), plan.layout()) fails Damage { reason: :after_owner, .. }
  }
}

// A batch that has these boxes on each of two voyages, in one group or in two.
fn each_pair_of_voyages(take crates: Crates, has_totals: Bool) -> Batch {
  voyage = Voyage { crates, has_totals, starts_group: each(true, false) }
  Batch { voyages: [voyage, voyage], has_advice: false, has_line_breaks: false }
}

type Mishap = lost | repeated

// Damages each run of segments that begins at `from`, except the whole batch, since nothing shows
// that one was lost or came twice.
fn damage_each_run(batch: Batch, plan: Plan, from: Int, mishap: Mishap) {
  rules = plan.unordered_layout()
  rows = batch.rows(plan)
  start = from % rows.size
  for end in start + 1..=rows.size {
    if end - start == rows.size { continue }
    damaged = match mishap {
      :lost => rows[..start] + rows[end..]
      :repeated => rows[..end] + rows[start..]
    }

    expect filtered(batch.print(damaged), rules) fails Damage { .. }
  }
}

test "losing any run of a batch's segments is refused" (batch: Batch, plan: Plan, from: u8) {
  damage_each_run(batch, plan, from, :lost)
}

test "repeating any run of a batch's segments is refused" (batch: Batch, plan: Plan, from: u8) {
  damage_each_run(batch, plan, from, :repeated)
}

test "losing or repeating any run of two small voyages is refused, with totals or without" {
  batch = each_pair_of_voyages([plain_crate([:msk], 1), plain_crate([:cma], 1)], each(true, false))
  (plan, mishap) = (each_supplied_plan(), each(Mishap.all))
  for from in 0..batch.rows(plan).size { damage_each_run(batch, plan, from, mishap) }
}

test "a stray copy of a segment is refused wherever it lands" (batch: Batch, plan: Plan, from: u8) {
  rules = plan.unordered_layout()
  rows = batch.rows(plan)
  stray = rows[Int(from) % rows.size]
  for at in 0..=rows.size {
    expect filtered(batch.print(rows[..at] + [stray] + rows[at..]), rules) fails Damage { .. }
  }
}

// Gives every group a reference of its own, which is the last element of its opener.
fn with_own_references(take rows: List<Row>) -> List<Row> {
  var open = List<Text>()
  for at in 0..rows.size {
    tag = rows[at][0][0]
    if ["UNB", "UNG", "UNH"].has(tag) {
      open.push("{at}")
      rows[at][rows[at].size - 1] = ["{at}"]
    } else if ["UNZ", "UNE", "UNT"].has(tag) {
      rows[at][2] = [open.pop() else panic("the rows nest")]
    }
  }

  rows
}

// The references of the groups that are open after these rows, from the outermost.
fn open_after(rows: [Row]) -> List<Text> {
  var open = List<Text>()
  for elements in rows {
    match elements[0][0] {
      "UNB" | "UNG" | "UNH" => open.push(elements[elements.size - 1][0])
      "UNZ" | "UNE" | "UNT" => _ = open.pop()
      else => {}
    }
  }

  open
}

// Loses each run of segments that begins at `from` and ends in another group, with no counts to
// show it. There's no advice, since losing one would show it too.
fn splice_each_run(first: Batch, second: Batch, plan: Plan, from: Int) {
  rules = plan.uncounted_layout()
  plain = Batch { ..first, has_advice: false }
  rows = with_own_references(without_counts(first.rows(plan) + second.rows(plan)))
  _ = filtered(plain.print(rows), rules)
  start = from % rows.size
  for end in start + 1..rows.size {
    if open_after(rows[..start]) == open_after(rows[..end]) { continue }
    expect filtered(plain.print(rows[..start] + rows[end..]), rules) fails Damage { .. }
  }
}

test "a loss from one group into another is refused" (a: Batch, b: Batch, plan: Plan, from: u8) {
  splice_each_run(a, b, plan, from)
}

test "a loss into another group is refused from every segment of two small batches" {
  crates = [plain_crate([each(Owner.msk, Owner.cma)], 1), plain_crate([:cma], 1)]
  batch = each_pair_of_voyages(crates, has_totals: false)
  plan = each_supplied_plan()
  for from in 0..batch.rows(plan).size { splice_each_run(batch, batch, plan, from) }
}

// True if a change to this kind of segment can leave a message with nothing wrong in it, where
// cargo that wasn't ours now is. No filter could tell that from a real one.
fn Batch.can_mislead(self, plan: Plan, kind: Str) -> Bool {
  @voyages.any(voyage => voyage.crates.any(crate => {
    if kind == plan.opener() { return not voyage.has_totals }
    [plan.owner(), plan.once()].has(kind) and crate.owners.has(:msk) and not crate.is_ours()
  }))
}

// The kind of segment that each byte of the batch is in.
fn Batch.kinds(self, rows: [Row]) -> List<Text> {
  advice = @print([]).size
  List.filled(advice, "UNA")
    + rows.flat_map(elements => List.filled(@print([elements]).size - advice, kind_of(elements)))
}

fn expect_no_harm(input: [u8], rules: Layout, can_mislead: Bool) {
  share = filtered(input, rules).bytes catch Damage { .. } { return }
  expect can_mislead or not share.contains("SECRET")
  expect_own_share(share, rules)
}

test "a changed byte is refused, or gives away nothing" (batch: Batch, at: u16, byte: u8) {
  for plan in Plan.all {
    rows = batch.rows(plan)
    var input = batch.print(rows).into_bytes()
    changed = Int(at) % input.size
    input[changed] = byte
    expect_no_harm(
      input,
      plan.unordered_layout(),
      batch.can_mislead(plan, batch.kinds(rows)[changed]),
    )
  }
}

// Few generated changes land where they matter. A turns EQD into EQA, and 5 turns 147 into 145,
// and a box may hold both of those.
test "any byte of two boxes that's changed to a delimiter or a code is refused, or harmless" {
  plan = each_supplied_plan()
  batch = batch_of([plain_crate([:msk], each(0, 1)), each_crate()])
  rules = plan.unordered_layout()
  rows = batch.rows(plan)
  for changed, kind in batch.kinds(rows) {
    var input = batch.print(rows).into_bytes()
    for byte in "'?+:A5".bytes {
      input[changed] = byte
      expect_no_harm(input, rules, batch.can_mislead(plan, kind))
    }
  }
}
