// Finds the sample at which enough have failed, by sweeping one stage of the samples after another.
//
// Totals can't be cut back to an earlier sample, so a stage that may have gone too far is dropped.
// From then on, each stage is half the size of the last, until a single sample reaches the limit.
import ./grid { Count, Span }
import ./study { Study }
import ./tally { Tally }

// `tally` has the stages that were kept, which are the study's first samples.
pub type Search {
  pub readonly study: Frozen<Study>,
  pub readonly limit: Count,
  pub readonly tally: Tally,
  narrowed_size: Count? = none,
}
  claim @tally.finished <= @study.grid.samples and @tally.failed() <= @limit
  claim @tally.is_of_first(@study.value)
  claim if @study.value.all_bounds_hold() and @tally.failed() == @limit {
    not @study.value.is_clear(@tally.finished - 1)
  }

// Either exactly `limit` of the samples failed and the last is one of them, or fewer did and these
// are all of the samples. This is rule 9 in NOTES.md.
pub spec fn ends_right(study: Study, limit: Int, totals: Tally) -> Bool {
  if totals.unstable + totals.clipped == limit {
    totals.finished <= study.grid.samples
      and if study.all_bounds_hold() { not study.is_clear(totals.finished - 1) }
  } else {
    totals.unstable + totals.clipped < limit and totals.finished == study.grid.samples
  }
}

pub fn Search.new(study: Frozen<Study>, limit: Count) -> Search {
  Search { study, limit, tally: Tally(study.cavity.apertures.size) }
}

// Returns the next samples to sweep, or none if the search is over. The caller chooses their
// `size` only until a stage has been dropped.
pub fn Search.next_stage(self, size: Count) -> Span? {
  claim if result is none { ends_right(@study.value, @limit, @tally) }
  claim if result is some(stage) { @is_next(stage) }

  start = @tally.finished
  if @tally.failed() == @limit or start == @study.grid.samples { return none }

  wanted = @narrowed_size else size
  Span { start, end: start + min(wanted, @study.grid.samples - start) }
}

pub spec fn Search.is_next(self, stage: Span) -> Bool {
  @tally.failed() < @limit and @tally.finished == stage.start < stage.end <= @study.grid.samples
}

// `totals` has the stage and all the samples before it.
pub fn Search.add(edit self, stage: Span, take totals: Tally) {
  proved require @is_next(stage), totals.finished == stage.end, totals.is_of_first(@study.value)

  claim identical(@study, old @study) and @limit == old @limit

  is_kept = totals.failed() < @limit or stage.size() == 1
  if is_kept { @tally = totals }
  if not is_kept or @narrowed_size is not none { @narrowed_size = stage.size().ceil_div(2) }
}
