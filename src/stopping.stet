// Finds the sample at which enough have failed, by sweeping one stage of the samples after another.
//
// Totals can't be cut back to an earlier sample, so a stage that may have gone too far is dropped.
// From then on, each stage is half the size of the last, until a single sample reaches the limit.
import ./grid { Count, Span }
import ./study { Study }
import ./tally { Tally }

// `tally` has the stages that were kept, which are the study's first samples.
pub type Search {
  pub readonly study: Frozen<Study>,
  pub readonly limit: Count,
  pub readonly tally: Tally,
  narrowed_size: Count? = none,
}

pub fn Search.new(study: Frozen<Study>, limit: Count) -> Search {
  Search { study, limit, tally: Tally(study.cavity.apertures.size) }
}

// Returns the next samples to sweep, or none if the search is over. `size` is how many the caller
// would like, which goes until a stage has been dropped.
pub fn Search.next_stage(self, size: Count) -> Span? {
  start = @tally.finished
  if @tally.failed() == @limit or start == @study.grid.samples { return none }

  wanted = @narrowed_size else size
  Span { start, end: start + min(wanted, @study.grid.samples - start) }
}

// Takes the totals of the next stage.
pub fn Search.add(edit self, stage: Tally) {
  is_kept = @tally.failed() + stage.failed() < @limit or stage.finished == 1
  if is_kept { @tally = @tally.plus(stage) }
  if not is_kept or @narrowed_size is not none { @narrowed_size = stage.finished.ceil_div(2) }
}
