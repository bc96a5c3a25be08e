// Damages the model's messages. Each has to be refused, or else give nothing away.
import random
import ../damage { Damage }
import ../helpers { filtered }
import ../layout { Layout }
import ./generators {
  batch_of, busy_batch, each_crate, each_pair_of_voyages, each_supplied_plan, plain_crate,
}
import ./messages { Batch, Owner, Row, kind_of, looks_ours, row }
import ./plans { Plan }
import ./shares { expect_own_share }

// Sets every count to 0, for a plan's uncounted layout. That reads only the count of containers,
// where 0 can't show a loss. To any other layout, a count of 0 segments is damage.
fn without_counts(rows: [Row]) -> List<Row> {
  rows.map(elements => match elements[0][0] {
    "UNT" | "UNE" | "UNZ" => [elements[0], ["0"], elements[2]]
    "CNT" if kind_of(elements) == "CNT/16" => row("CNT/16,0")
    else => copy elements
  })
}

fn lose_each_segment(batch: Batch, plan: Plan) {
  rules = plan.unordered_layout()
  rows = batch.rows(plan)
  for lost in 0..rows.size {
    expect filtered(batch.print(rows[..lost] + rows[lost + 1..]), rules) fails Damage { .. }
  }
}

// With no counts to go by, it's the label that every box has here that shows a lost opener.
fn lose_each_uncounted_segment(take batch: Batch, plan: Plan) {
  for edit voyage in batch.voyages {
    for edit crate in voyage.crates { crate.labels = max(crate.labels, 1) }
  }

  rules = plan.uncounted_layout()
  rows = without_counts(batch.rows(plan))
  for lost in 0..rows.size {
    // Without that segment, a box that named two owners, or was a bundle, is plainly ours.
    if [plan.owner(), plan.once()].has(kind_of(rows[lost])) { continue }
    input = batch.print(rows[..lost] + rows[lost + 1..])
    share = filtered(input, rules).bytes catch Damage { .. } { continue }
    expect not share.contains("SECRET")
    expect_own_share(share, rules)
  }
}

test "losing any one segment is refused, or gives away nothing" (batch: Batch, plan: Plan) {
  lose_each_segment(batch, plan)
  lose_each_uncounted_segment(batch, plan)
}

test "losing any one segment of busy voyages is refused, or gives away nothing" {
  var rng = random.new(each(0..20))
  batch = busy_batch(edit rng)
  plan = each_supplied_plan()
  lose_each_segment(batch, plan)
  lose_each_uncounted_segment(batch, plan)
}

test "two boxes that run together are shown only if nothing tells them from one of ours" {
  plan = each_supplied_plan()
  (first, second) = (each_crate(), each_crate())
  batch = batch_of([first, second])
  var rows = batch.rows(plan)
  opener = rows.find_last_where(elements => kind_of(elements) == plan.opener())
    else panic("the batch has boxes")
  rows.remove(opener)
  rules = plan.unordered_layout()
  expect filtered(batch.print(rows), rules) fails Damage { reason: :lost, .. }
  expect filtered(batch.print(without_counts(rows)), plan.uncounted_layout()).output.contains("FTX")
    == looks_ours(first.owners + second.owners, first.labels + second.labels)

  // The second box's cargo can't follow an owner.
  if not first.owners.is_empty() {
    expect filtered(batch.print(rows), plan.layout()) fails Damage { reason: :after_owner, .. }
  }
}

type Mishap = lost | repeated

// Damages each run of segments that begins at `from`, except the whole batch, since nothing shows
// that one was lost or came twice.
fn damage_each_run(batch: Batch, plan: Plan, from: Int, mishap: Mishap) {
  rules = plan.unordered_layout()
  rows = batch.rows(plan)
  start = from % rows.size
  for end in start + 1..=rows.size {
    if end - start == rows.size { continue }
    damaged = match mishap {
      :lost => rows[..start] + rows[end..]
      :repeated => rows[..end] + rows[start..]
    }

    expect filtered(batch.print(damaged), rules) fails Damage { .. }
  }
}

test "losing any run of a batch's segments is refused" (batch: Batch, plan: Plan, from: u8) {
  damage_each_run(batch, plan, from, :lost)
}

test "repeating any run of a batch's segments is refused" (batch: Batch, plan: Plan, from: u8) {
  damage_each_run(batch, plan, from, :repeated)
}

test "losing or repeating any run of two small voyages is refused, with totals or without" {
  batch = each_pair_of_voyages([plain_crate([:msk], 1), plain_crate([:cma], 1)], each(true, false))
  (plan, mishap) = (each_supplied_plan(), each(Mishap.all))
  for from in 0..batch.rows(plan).size { damage_each_run(batch, plan, from, mishap) }
}

test "a stray copy of a segment is refused wherever it lands" (batch: Batch, plan: Plan, from: u8) {
  rules = plan.unordered_layout()
  rows = batch.rows(plan)
  stray = rows[Int(from) % rows.size]
  for at in 0..=rows.size {
    expect filtered(batch.print(rows[..at] + [stray] + rows[at..]), rules) fails Damage { .. }
  }
}

// Gives every group a reference of its own, which is the last element of its opener.
fn with_own_references(take rows: List<Row>) -> List<Row> {
  var open = List<Text>()
  for at in 0..rows.size {
    tag = rows[at][0][0]
    if ["UNB", "UNG", "UNH"].has(tag) {
      open.push("{at}")
      rows[at][rows[at].size - 1] = ["{at}"]
    } else if ["UNZ", "UNE", "UNT"].has(tag) {
      rows[at][2] = [open.pop() else panic("the rows nest")]
    }
  }

  rows
}

// The references of the groups that are open after these rows, from the outermost.
fn open_after(rows: [Row]) -> List<Text> {
  var open = List<Text>()
  for elements in rows {
    match elements[0][0] {
      "UNB" | "UNG" | "UNH" => open.push(elements[elements.size - 1][0])
      "UNZ" | "UNE" | "UNT" => _ = open.pop()
      else => {}
    }
  }

  open
}

// Loses each run of segments that begins at `from` and ends in another group, with no counts to
// show it. There's no advice, since losing one would show it too.
fn splice_each_run(first: Batch, second: Batch, plan: Plan, from: Int) {
  rules = plan.uncounted_layout()
  plain = Batch { ..first, has_advice: false }
  rows = with_own_references(without_counts(first.rows(plan) + second.rows(plan)))
  _ = filtered(plain.print(rows), rules)
  start = from % rows.size
  for end in start + 1..rows.size {
    if open_after(rows[..start]) == open_after(rows[..end]) { continue }
    expect filtered(plain.print(rows[..start] + rows[end..]), rules) fails Damage { .. }
  }
}

test "a loss from one group into another is refused" (a: Batch, b: Batch, plan: Plan, from: u8) {
  splice_each_run(a, b, plan, from)
}

test "a loss into another group is refused from every segment of two small batches" {
  crates = [plain_crate([each(Owner.msk, Owner.cma)], 1), plain_crate([:cma], 1)]
  batch = each_pair_of_voyages(crates, has_totals: false)
  plan = each_supplied_plan()
  for from in 0..batch.rows(plan).size { splice_each_run(batch, batch, plan, from) }
}

// True if a change to this kind of segment can leave a message with nothing wrong in it, where
// cargo that wasn't ours now is. No filter could tell that from a real one.
fn Batch.can_mislead(self, plan: Plan, kind: Str) -> Bool {
  @voyages.any(voyage => voyage.crates.any(crate => {
    if kind == plan.opener() { return not voyage.has_totals }
    [plan.owner(), plan.once()].has(kind) and crate.owners.has(:msk) and not crate.is_ours()
  }))
}

// The kind of segment that each byte of the batch is in.
fn Batch.kinds(self, rows: [Row]) -> List<Text> {
  advice = @print([]).size
  List.filled(advice, "UNA")
    + rows.flat_map(elements => List.filled(@print([elements]).size - advice, kind_of(elements)))
}

fn expect_no_harm(input: [u8], rules: Layout, can_mislead: Bool) {
  share = filtered(input, rules).bytes catch Damage { .. } { return }
  expect can_mislead or not share.contains("SECRET")
  expect_own_share(share, rules)
}

test "a changed byte is refused, or gives away nothing" (batch: Batch, at: u16, byte: u8) {
  for plan in Plan.all {
    rows = batch.rows(plan)
    var input = batch.print(rows).into_bytes()
    changed = Int(at) % input.size
    input[changed] = byte
    expect_no_harm(
      input,
      plan.unordered_layout(),
      batch.can_mislead(plan, batch.kinds(rows)[changed]),
    )
  }
}

// Few generated changes land where they matter. A turns EQD into EQA, and 5 turns 147 into 145,
// and a box may hold both of those.
test "any byte of two boxes that's changed to a delimiter or a code is refused, or harmless" {
  plan = each_supplied_plan()
  batch = batch_of([plain_crate([:msk], each(0, 1)), each_crate()])
  rules = plan.unordered_layout()
  rows = batch.rows(plan)
  for changed, kind in batch.kinds(rows) {
    var input = batch.print(rows).into_bytes()
    for byte in "'?+:A5".bytes {
      input[changed] = byte
      expect_no_harm(input, rules, batch.can_mislead(plan, kind))
    }
  }
}
