import sim
import tasks
import ./grid { Grid }
import ./helpers { tally_of, tied_cavity, whole_study }

fn nine_samples() -> Frozen<Study> { Frozen.of(whole_study(tied_cavity, 3)) }

fn new_ledger(study: Frozen<Study>) -> Ledger {
  Ledger(study, Tally(study.value), study.grid.samples)
}

fn part(study: Frozen<Study>, start: Int, end: Int) -> Part {
  Part.measure(Scouted.of(study, study.grid.samples), Batch { start, end })
}

// Returns a ledger that has dealt 0..3, 3..6 and 6..9.
fn all_dealt(study: Frozen<Study>) -> Ledger {
  var ledger = new_ledger(study)
  while ledger.deal(3) is not none {}
  ledger
}

test "batches can be handed in in any order" {
  study = nine_samples()
  var ledger = all_dealt(study)
  for start in each([0, 3, 6], [6, 3, 0], [3, 6, 0]) { ledger.add(part(study, start, start + 3)) }
  expect ledger.close().totals_of(study.value, study.grid.samples) == tally_of(study.value, 0, 9)
}

test "a ledger can go on from the first samples' totals" {
  (study, start) = (nine_samples(), each(0..=9))
  var ledger = Ledger(study, tally_of(study.value, 0, start), 9)
  while ledger.deal(2) is some(batch) { ledger.add(part(study, batch.start, batch.end)) }
  expect ledger.close().totals_of(study.value, study.grid.samples) == tally_of(study.value, 0, 9)
}

type Slip = handed_in_twice | never_dealt | other_study | other_extent | left_out | stopped_early

fn make(slip: Slip) {
  study = nine_samples()
  var ledger = all_dealt(study)
  ledger.add(part(study, 0, 3))
  match slip {
    :handed_in_twice => ledger.add(part(study, 0, 3))
    :never_dealt => ledger.add(part(study, 3, 9))
    :other_study => {
      other = whole_study(tied_cavity.replace("mirror 128", "mirror 129"), 3)
      ledger.add(part(Frozen.of(other), 3, 6))
    }
    :other_extent => ledger.add(Part.measure(Scouted.of(study, 6), Batch { start: 3, end: 6 }))
    :left_out => _ = ledger.close()
    :stopped_early => _ = new_ledger(study).close().totals_of(study.value, study.grid.samples)
  }
}

test "a slip in the tasks' work stops the sweep" {
  slip = each(Slip.all)
  sim.allow_panics(1)
  expect tasks.isolated(() => make(slip)) fails tasks.StopReport { .. }
}

test "the last batch of the longest sweep ends at its last sample" {
  study = Study { cavity: nine_samples().cavity, grid: Grid.drawn(3, 2, samples: Int.max_value()) }
  var ledger = new_ledger(Frozen.of(study))
  _ = ledger.deal(Int.max_value() - 5)
  expect ledger.deal(1024) == Batch { start: Int.max_value() - 5, end: Int.max_value() }
  expect ledger.deal(1024) is none
}
