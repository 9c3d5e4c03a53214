import sim { always }
import ./grid { Grid }
import ./helpers {
  draw_cavity, draw_study, nearest_float, tally_of, tied_cavity, tied_with_apertures, whole_study,
}
import ./model

fn new_ledger(study: Study) -> Ledger { Ledger(Frozen.of(study), Tally(study), study.grid.samples) }

fn scouted(study: Study) -> Scouted { Scouted.of(Frozen.of(study), study.grid.samples) }

fn totals_agree(study: Study) -> Bool {
  totals = OpenLedger.totals()
  totals.stable + totals.unstable == totals.finished
    and totals.clear + totals.clipped == totals.stable
    and totals.apertures.all(aperture => aperture.clips <= totals.clipped)
    and totals.clipped <= totals.apertures.sum(aperture => aperture.clips)
    and totals.finished <= study.grid.samples
    and match totals.worst {
      some(worst) => study.measure(worst.number) is :stable(_)
        and worst.distance == study.exact_distance(:drift, worst.number)
      none => totals.stable == 0
    }
}

test "the totals agree at every step, in whatever order the tasks run" {
  study = whole_study(each(tied_cavity, tied_with_apertures), 4)
  batch_size = each(1, 3, 100)
  with OpenLedger = new_ledger(study) {
    always(
      () => totals_agree(study),
      () => {
        simulate(() => cores.each(3, _ => work(scouted(study), batch_size, :thread)))
      },
    )

    expect OpenLedger.totals() == tally_of(study, 0, 16)
  }
}

test "the result is the same for any number of tasks" {
  study = whole_study(each(tied_cavity, tied_with_apertures), 60)
  expect run(study, each(1, 2, 7), 1s, _ => {}) == tally_of(study, 0, 3600)
}

test "the first samples have their own worst, though later ones go farther" {
  // The drift and the reach rise through the grid, and neighbors tie.
  study = whole_study("mirror flat aperture 3; gap 99..101; mirror 128 offset 0..2", 20)
  (swept, extent) = each((0, 250), (150, 250), (199, 200), (190, 400))
  with OpenLedger = Ledger(Frozen.of(study), tally_of(study, 0, swept), extent) {
    share_out(Frozen.of(study), extent, each(1, 3), :thread)
    expect OpenLedger.close().totals_of(study, extent) == tally_of(study, 0, extent)
  }
}

// Returns the number of samples in each batch that was dealt.
fn batch_sizes(samples: Count, task_count: TaskCount) -> List<Int> {
  study = Study { cavity: whole_study(tied_cavity, 1).cavity, grid: Grid.drawn(101, 2, samples) }
  with OpenLedger = new_ledger(study) {
    share_out(Frozen.of(study), study.grid.samples, task_count, :thread)
    OpenLedger.deal.calls.filter_map(call => {
      batch = try (try call.result)
      batch.end - batch.start
    })
  }
}

test "a short sweep is shared among the tasks too" {
  expect batch_sizes(samples: 1000, task_count: 4) == [250, 250, 250, 250]
}

test "no batch is more than a task's fair share, or than 1,024 samples" (_run: u32) {
  (samples, task_count) = (1 + Sim.below(sim.one_of([10, 300, 3000])), 1 + Sim.below(8))
  limit = min(samples.ceil_div(task_count), 1024)
  expect batch_sizes(samples, task_count).max() == limit
}

test "a sweep of any cavity agrees with exact fractions" (_run: u32) {
  lines = draw_cavity()
  study = draw_study(lines)
  batch_size = sim.one_of([1, 4, 100])
  totals = with OpenLedger = new_ledger(study) {
    cores.each(3, _ => work(scouted(study), batch_size, :thread))
    OpenLedger.totals()
  }

  expected = model.sweep(lines, study.grid)
  expect (lines, totals.stable) == (lines, expected.stable)
  expect (lines, totals.worst.map(worst => (worst.number, nearest_float(worst.distance))))
    == (lines, expected.worst)
}

// Notes each running total that it's shown.
pub shared port Screen = Display { note, all }

pub data Display { totals: List<Tally> = [] }

fn Display.note(edit self, totals: Tally) { @totals.push(totals) }

fn Display.all(self) -> List<Tally> { @totals }

test "running totals are shown at the start and after each interval" with Screen = Display {} {
  sim.set_max_delay(0ms)
  study = whole_study(tied_cavity, 2)
  with OpenLedger = new_ledger(study) {
    tasks.cancel_when(
      () => for _ in 0..3 {
        _ = tasks.sleep(700ms)
        batch = OpenLedger.deal(1) else panic("there are four")
        OpenLedger.add(Part.measure(scouted(study), batch))
      },
      () => watch(400ms, so_far => Screen.note(so_far)),
    )
  }

  expect Screen.all() == [0, 0, 1, 1, 2, 2].map(end => tally_of(study, 0, end))
}

test "a sweep finds the worst of drifts that overflow" {
  study = whole_study("mirror flat; gap 1e10; mirror 2e10 tilt 0..1e308", 3000)
  expect run(study, 3, 1s, _ => {}).worst?.number == 2999
}

test "a canceled sweep doesn't pass for a finished one" {
  expect tasks.limit_waits(1ms, () => {
    _ = tasks.sleep(1s)
    run(whole_study(tied_cavity, 4), 2, 1s, _ => {})
  }) fails Interrupted {}
}

test "a stage that runs out of time has no totals" {
  study = whole_study(tied_with_apertures, 4)
  kept = tally_of(study, 0, 3)
  expect aside(Frozen.of(study), kept, 9, forever, 3) == tally_of(study, 0, 9)
  expect aside(Frozen.of(study), kept, 9, 0s, 3) is none
}
