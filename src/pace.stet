// Divides the time of a sweep with a limit between sweeping stages and counting ahead.
//
// A stage has to settle the ties for the worst so far, though a later sample may beat them all.
// Once the end is known, the rest can be swept as if there were no limit, which passes over such
// ties. But a sample that's counted and then swept is measured twice. So stages get most of the
// time while they're at least half as fast as counting, and a fifth of it otherwise. Either way,
// the whole takes little more than twice as long as its samples alone.
import ./grid { Count }

// Stages of about this length are worth starting the tasks for, and are soon shown or dropped.
pub const stage_time = 30ms

// `size` is the next stage's. It has taken `counting_time` to count `counted` samples.
pub type Pace { pub readonly size: Count = 1, counted: Int = 0, counting_time: Duration = 0s }

pub fn Pace.new() -> Pace { Pace {} }

// Returns how long the next stage may take before it's dropped, since its slow samples may be past
// the stop. The very next sample can't be.
pub fn Pace.time_limit(self) -> Duration {
  if @size == 1 { forever } else { stage_time * 4 }
}

// These two return how long to count ahead before the next stage.
pub fn Pace.after_kept(edit self, took: Duration) -> Duration {
  is_quick =
    took.float_seconds() * F64(@counted) <= 2.0 * @counting_time.float_seconds() * F64(@size)
  @size = if took < stage_time { 2 * @size } else { @size.ceil_div(2) }
  if is_quick { took / 16 } else { took * 4 }
}

pub fn Pace.after_dropped(edit self, took: Duration) -> Duration {
  @size = 1
  took * 4
}

pub fn Pace.note_counting(edit self, samples: Int, took: Duration) {
  @counted += samples
  @counting_time += took
}
