// Words the totals for the user, who counts samples and steps from 1.
import unicode
import ./contest { Worst }
import ./exact
import ./study { Study }
import ./tally { Tally }

const decimals = 6

pub fn progress(study: Study, totals: Tally) -> Text {
  line = "{totals.finished.with_commas()} of {study.grid.samples.with_commas()}: {split(totals)}"
  if totals.worst is some(worst) { "{line}, {drift(worst)}" } else { line }
}

pub fn summary(study: Study, totals: Tally) -> Text {
  counts = "{totals.finished.with_noun("sample")}: {split(totals)}\n"
  worst = totals.worst else return "{counts}no worst drift, since no sample is stable\n"
  number = (worst.number + 1).with_commas()
  "{counts}{drift(worst)} at sample {number}\n{settings(study, worst.number)}"
}

fn split(totals: Tally) -> Text {
  "{totals.stable.with_commas()} stable, {totals.unstable.with_commas()} unstable"
}

fn drift(worst: Worst) -> Text { "worst drift {worst.distance.to_fixed(decimals)} mm" }

// Returns a table of the value that a sample takes in each range.
fn settings(study: Study, number: Int) -> Text {
  setting = study.setting(number)
  var rows = List<List<Text>>()
  for index, range in study.cavity.ranges {
    value = exact.value(:swept(index), study.cavity, setting)
    rows.push([
      "  line {range.line}",
      range.quantity.name,
      value.to_fixed(decimals),
      range.quantity.unit,
      "step {(setting.steps[index] + 1).with_commas()} of {setting.size.with_commas()}",
    ])
  }

  unicode.format_table(rows, [:left, :left, :right])
}
