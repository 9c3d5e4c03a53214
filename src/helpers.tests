// Helpers that the other tests share.
import ./cavity_file
import ./grid { Count, Grid }
import ./study { Study }

// Takes a cavity's file with semicolons between its lines.
pub fn whole_study(lines: Str, size: Count) -> Study {
  cavity = cavity_file.parse(lines.replace(";", "\n"))
  grid = Grid.whole(size, cavity.ranges.size) else panic("the grid is too large")
  Study { cavity, grid }
}
