// Makes the messages that generated values seldom reach: busy ones, and every kind of small one.
import random
import ./messages { Batch, Crate, Crates, Labels, Mark, Owner, Owners, Unit, Voyage, Weighing }
import ./plans { Plan }

pub fn each_supplied_plan() -> Plan { each(Plan.stowage, Plan.load_list) }

// Generated lists are mostly short, so they seldom put several of our boxes on one voyage.
pub fn busy_batch(edit rng: random.Rng) -> Batch {
  var voyages = List<Voyage>()
  for _ in 0..3 {
    var crates = List<Crate>()
    for _ in 0..rng.below(6) { crates.push(random_crate(edit rng)) }
    voyages.push(Voyage {
      crates,
      has_totals: rng.below(4) > 0,
      starts_group: rng.below(2) == 0,
      unit: Unit.all.get(rng.below(Unit.all.size + 1)),
      error: i8(rng.below(31) - 15),
    })
  }

  Batch { voyages, has_advice: rng.below(2) == 0, has_line_breaks: rng.below(2) == 0 }
}

fn random_crate(edit rng: random.Rng) -> Crate {
  owners: List<List<Owner>> = [[:msk], [:msk], [:msk, :msk], [:cma], [:msk, :cma], [:blank], []]
  var weighings = List<Weighing>()
  for _ in 0..rng.below(4) {
    weighings.push(Weighing {
      is_verified: rng.below(2) == 0,
      unit: Unit.all[rng.below(Unit.all.size)],
      tenths: u16(rng.below(65_536)),
    })
  }

  Crate {
    owners: owners[rng.below(owners.size)],
    is_stowed: rng.below(3) > 0,
    labels: [0, 0, 1, 1, 1, 1, 1, 2][rng.below(8)],
    weighings,
    words: [Mark.all[rng.below(Mark.all.size)], Mark.all[rng.below(Mark.all.size)]],
  }
}

pub fn plain_crate(take owners: Owners, labels: Labels) -> Crate {
  Crate { owners, is_stowed: true, labels, weighings: [], words: [] }
}

// A small box of each kind that ownership tells apart.
pub fn each_crate() -> Crate {
  owners: List<List<Owner>> = [[], [:msk], [:cma], [:msk, :cma], [:blank]]
  plain_crate(owners[each(0..owners.size)], each(0..=2))
}

pub fn batch_of(take crates: Crates) -> Batch {
  voyage = Voyage { crates, has_totals: true, starts_group: false }
  Batch { voyages: [voyage], has_advice: false, has_line_breaks: false }
}

// A batch that has these boxes on each of two voyages, in one group or in two.
pub fn each_pair_of_voyages(take crates: Crates, has_totals: Bool) -> Batch {
  voyage = Voyage { crates, has_totals, starts_group: each(true, false) }
  Batch { voyages: [voyage, voyage], has_advice: false, has_line_breaks: false }
}
