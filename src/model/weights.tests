// Spoils one weight in the model's messages, so that it can't be read.
import random
import ../damage { Damage }
import ../helpers { filtered }
import ./generators { busy_batch }
import ./messages { Batch, Row }
import ./plans { Plan }

// The ways in which a weight can't be read.
table Flaw    | unit: Str | amount: Str {
  short_tons  | "STN"     | "20"
  no_unit     | ""        | "5"
  no_number   | "KGM"     | "HEAVY"
  too_fine    | "KGM"     | "0.0000001"
  fine_pounds | "LBR"     | "0.0000001"
  too_heavy   | "TNE"     | "999999999999"
}

fn differences(rows: [Row], others: [Row]) -> List<Int> {
  var found = List<Int>()
  for at, elements in rows {
    if elements != others[at] { found.push(at) }
  }

  found
}

// Spoils the one weight in which the two batches differ. A total includes that weight exactly if
// their shares differ in a trailer.
fn spoil_weight(batch: Batch, other: Batch, plan: Plan, flaw: Flaw) {
  spoiled: List<Text> = [flaw.unit, flaw.amount]
  var rows = batch.rows(plan), shown = batch.shown_rows(plan)
  weight = differences(rows, other.rows(plan))[0]
  rows[weight][3] = spoiled
  changed = differences(shown, other.shown_rows(plan))
  if changed.any(at => shown[at][0][0] != "MEA") {
    _ = filtered(batch.print(rows), plan.layout()) catch Damage(damage) {
      expect damage.place.segment == weight + 1 and damage.reason is :bad_weight | :unknown_unit
      return
    }

    panic("a total was written without one of its weights")
  }

  for at in changed { shown[at][3] = spoiled }
  result = filtered(batch.print(rows), plan.layout())
  expect result.output == batch.print_share(shown)

  // If the weight counts, its voyage's total isn't compared. That's the segment before the UNT.
  counts = batch.voyages.sum(voyage => voyage.micrograms())
    != other.voyages.sum(voyage => voyage.micrograms())
  to_end =
    rows[weight..].find_where(elements => elements[0][0] == "UNT") else panic("the voyage ends")
  expect result.warnings == filtered(batch.print(batch.rows(plan)), plan.layout()).warnings
    .filter(warning => not (counts and warning.place.segment == weight + to_end))
}

test "a weight that can't be read is refused exactly if a written total includes it" (
  seed: u64,
  plan: Plan,
  flaw: Flaw,
) {
  var rng = random.new(seed)
  batch = busy_batch(edit rng)
  for v, voyage in batch.voyages {
    for c, crate in voyage.crates {
      if crate.weighings.is_empty() { continue }
      var other = copy batch
      other.voyages[v].crates[c].weighings[rng.below(crate.weighings.size)].tenths ^= 1
      spoil_weight(batch, other, plan, flaw)
    }
  }
}
