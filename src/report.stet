// Words the totals for the user, who counts samples and steps from 1.
import unicode
import ./clipping { ApertureTally }
import ./contest { Worst }
import ./exact
import ./fraction { Fraction }
import ./grid { Count }
import ./study { Study }
import ./tally { Tally }

const decimals = 6

pub fn progress(study: Study, totals: Tally) -> Text {
  var line =
    "{totals.finished.with_commas()} of {study.grid.samples.with_commas()}: {split(totals)}"
  if not study.cavity.apertures.is_empty() { line.add(", {stable_split(totals)}") }
  if totals.worst is some(worst) { line.add(", {drift(worst)}") }
  line
}

// Returns the lines that begin the report if `limit` samples have failed, and otherwise nothing.
pub fn stop(study: Study, totals: Tally, limit: Count?) -> Text {
  claim result.is_empty() == (totals.unstable + totals.clipped != limit)

  if totals.failed() != limit { return "" }

  last = totals.finished - 1
  "stopped at {sample(last)} of {study.grid.samples.with_commas()}: {fault(study, last).name}\n"
    + settings(study, last)
}

type Fault = unstable | clipped

// The sample has to be one that failed.
fn fault(study: Study, number: Int) -> Fault {
  claim if study.bounds_hold(number) and not study.is_clear(number) {
    match result {
      :unstable => not study.is_stable(number)
      :clipped => any aperture in 0..study.cavity.apertures.size { study.clips(aperture, number) }
    }
  }

  if study.measure(number) is :unstable { :unstable } else { :clipped }
}

pub fn summary(study: Study, totals: Tally) -> Text {
  var text = "{totals.finished.with_noun("sample")}: {split(totals)}\n"
  text.add(match totals.worst {
    some(worst) => "{drift(worst)} at {sample(worst.number)}\n{settings(study, worst.number)}"
    none => "no worst drift, since no sample is stable\n"
  })

  if study.cavity.apertures.is_empty() { return text }

  text.add("yield {percent(totals.clear, totals.finished)}: {stable_split(totals)}\n")
  if totals.stable == 0 { return text }

  for aperture, tally in totals.apertures { text.add(aperture_summary(study, aperture, tally)) }
  text
}

fn aperture_summary(study: Study, aperture: Size, tally: ApertureTally) -> Text {
  tightest = tally.tightest else panic("some stable sample has the least clearance")
  (opening, spot) = (study.cavity.apertures[aperture], study.exact_spot(aperture, tightest.number))
  "line {opening.line} clips {tally.clips.with_commas()}, "
    + "least clearance {millimeters(spot.clearance(opening))} at {sample(tightest.number)}: "
    + "walk-off {millimeters(spot.walk_off)}, radius {millimeters(spot.radius)}\n"
    + settings(study, tightest.number)
}

fn split(totals: Tally) -> Text {
  "{totals.stable.with_commas()} stable, {totals.unstable.with_commas()} unstable"
}

fn stable_split(totals: Tally) -> Text {
  "{totals.clear.with_commas()} clear, {totals.clipped.with_commas()} clipped"
}

fn percent(share: Int, whole: Int) -> Text {
  hundredths = hundredths_of_percent(share, whole)
  "{hundredths / 100}.{(hundredths % 100).zero_pad(2)}%"
}

fn hundredths_of_percent(share: Int, whole: Int) -> Int {
  require 0 <= share <= whole, whole > 0

  claim result * whole <= share * 10_000 < (result + 1) * whole

  // Nobody is told that every build passes when one doesn't.
  claim (result == 10_000) == (share == whole)

  share.mul_div(10_000, whole, :floor) else never
}

fn sample(number: Int) -> Text { "sample {(number + 1).with_commas()}" }

fn drift(worst: Worst) -> Text { "worst drift {millimeters(worst.distance)}" }

fn millimeters(length: Fraction) -> Text { "{length.to_fixed(decimals)} mm" }

// Returns a table of the value that a sample takes in each range.
fn settings(study: Study, number: Int) -> Text {
  setting = study.setting(number)
  var rows = List<List<Text>>()
  for index, range in study.cavity.ranges {
    value = exact.value(:swept(index), study.cavity, setting)
    rows.push([
      "  line {range.line}",
      range.quantity.name,
      value.to_fixed(decimals),
      range.quantity.unit,
      "step {(setting.steps[index] + 1).with_commas()} of {setting.size.with_commas()}",
    ])
  }

  unicode.format_table(rows, [:left, :left, :right])
}
