// Compares one line's share with the model's.
import random
import ../damage { Damage }
import ../helpers { filtered }
import ../layout { Layout }
import ../warning { Warning }
import ./generators { busy_batch }
import ./messages { Batch, Batches, far_off_totals }
import ./plans { Plan }

// A share is its own share only if it's well formed and its trailers are right. An empty one has no
// batch, so it isn't valid input.
pub fn expect_own_share(share: [u8], rules: Layout) {
  if not share.is_empty() { expect filtered(share, rules).bytes == share }
}

pub fn numbers_of(warnings: [Warning]) -> List<Int> {
  warnings.map(warning => warning.place.segment)
}

fn compare_with_model(batches: [Batch], chunk_size: Int) {
  for plan in Plan.all {
    rules = plan.layout()
    input = batches.map(batch => batch.print(batch.rows(plan))).join("")
    if batches.is_empty() {
      expect filtered(input, rules, chunk_size) fails Damage { reason: :empty("batch"), .. }
      continue
    }

    result = filtered(input, rules, chunk_size)
    expect result.output == batches.map(batch => batch.share(plan)).join("")
    expect not result.output.contains("SECRET")
    expect numbers_of(result.warnings.filter(warning => warning.concern is not :unclear_owner(_)))
      == far_off_totals(batches, plan)
    expect_own_share(result.bytes, rules)
  }
}

test "the filter agrees with the model" (batches: Batches, chunk: u8) {
  compare_with_model(batches, Int(chunk) + 1)
}

test "the filter agrees with the model on busy voyages" (seed: u64) {
  var rng = random.new(seed)
  compare_with_model([busy_batch(edit rng), busy_batch(edit rng)], rng.below(100) + 1)
}
