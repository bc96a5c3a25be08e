// Compares a roster's files and report with the model's.
import random
import ../container { LineCode }
import ../helpers { distributed, filtered }
import ./generators { busy_batch }
import ./messages { Batch, Batches, Crate, Marks, far_off_totals, kind_of }
import ./plans { Plan }
import ./shares { numbers_of }

// A roster, as each line's codes. No box names ONE.
fn each_roster() -> List<List<LineCode>> {
  rosters: List<List<List<LineCode>>> = [
    [["MSK"], ["CMA"], ["ONE"]],
    [["ONE"], ["MSK"]],
    [["CMA", "MSK"]],
    [["CMA"]],
  ]
  rosters[each(0..rosters.size)]
}

fn roster_json(lines: [List<LineCode>]) -> Text {
  entries = lines.map(codes => {
    "\{\"name\": \"{codes[0].lower_ascii()}\", \"codes\": [\"{codes.join(`", "`)}\"]}"
  })

  "[{entries.join(", ")}]"
}

fn Crate.codes(self) -> List<Text> {
  @owners.map(owner => if owner is :blank { "" } else { owner.name.upper_ascii() })
}

// Why the box is nobody's, if it is.
fn Crate.reason(self, lines: [List<LineCode>]) -> Str? {
  owners = @codes()
  if owners.all(owner => owner.is_empty()) { return "no-owner" }
  if not owners.any(owner => lines.any(codes => codes.any(code => code == owner))) {
    return "unknown-line"
  }

  if not lines.any(codes => owners.all(owner => codes.any(code => code == owner))) {
    return "mixed-owners"
  }

  if @labels > 1 { "repeats" } else { none }
}

fn report_of(batches: [Batch], plan: Plan, lines: [List<LineCode>]) -> Text {
  crates = batches.flat_map(batch => batch.voyages.flat_map(voyage => voyage.crates))
  var report = ""
  for codes in lines {
    whole = crates.count(
      crate => crate.reason(lines) is none and codes.any(code => code == crate.codes()[0])
    )
    report += "{codes[0].lower_ascii()}\t{whole}\n"
  }

  report += "(nobody)\t{crates.count(crate => crate.reason(lines) is not none)}\n"
  var passed = 0
  for at, elements in batches.flat_map(batch => batch.rows(plan)) {
    if elements.size < 2 or kind_of(elements) != plan.opener() { continue }
    crate = crates[passed]
    passed += 1
    reason = crate.reason(lines) else continue
    var labels: List<Text> = [elements[2][0], if crate.labels > 0 { "BOX" } else { "" }]
    if plan is :load_list { labels.reverse() }
    report += "{at + 1}\t{reason}\t{(labels + crate.codes()).join("\t")}\n"
  }

  report
}

fn cargoes_in(text: Str) -> Int { text.count("FTX+AAA") + text.count("FTX|AAA") }

// Each file is what the filter gives its line alone, and the report is the model's.
fn compare_with_roster(batches: [Batch], plan: Plan, chunk_size: Int) {
  rules = plan.layout()
  lines = each_roster()
  input = batches.map(batch => batch.print(batch.rows(plan))).join("")
  result = distributed(input, roster_json(lines), rules, chunk_size)
  expect result.files == lines.map(codes => filtered(input, rules, codes: codes).bytes)
  expect result.report == report_of(batches, plan, lines)
  expect numbers_of(result.warnings) == far_off_totals(batches, plan)

  // Only a whole box has its cargo, so the files and the report have each box once between them.
  whole = result.files.sum(file => cargoes_in(file.utf8_lossy()))
  listed = result.report.lines().size - lines.size - 1
  expect whole + listed == cargoes_in(input)
}

test "sharing among a roster agrees with the model" (batch: Batch, more: Batches, plan: Plan) {
  compare_with_roster([batch] + more, plan, 7)
}

test "sharing among a roster agrees with the model on busy voyages" (seed: u64, plan: Plan) {
  var rng = random.new(seed)
  compare_with_roster([busy_batch(edit rng), busy_batch(edit rng)], plan, rng.below(100) + 1)
}

// Only the supplied layouts' UNB and UNG have a recipient, in their third element.
fn Batch.addressed_share(self, plan: Plan, address: Str) -> Text {
  var rows = @shown_rows(plan)
  for edit elements in rows {
    tag = elements[0][0]
    if tag == "UNB" or (tag == "UNG" and plan is :load_list) { elements[3] = ["{address}"] }
  }

  @print_share(rows)
}

test "an address goes in each header that has a recipient" (seed: u64, plan: Plan, marks: Marks) {
  var rng = random.new(seed)
  batches = [busy_batch(edit rng), busy_batch(edit rng)]
  address = "TO" + marks.map(mark => mark.text).join("")
  lines = "[\{\"name\": \"msk\", \"codes\": [\"MSK\"], \"address\": \"{address}\"}]"
  input = batches.map(batch => batch.print(batch.rows(plan))).join("")
  expect distributed(input, lines, plan.layout()).files[0].utf8_lossy()
    == batches.map(batch => batch.addressed_share(plan, address)).join("")
}
