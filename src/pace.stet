// Sizes a machine's next run from how fast its last one went.
import ./terms { Name, ViewCount }

// A run should take about this long. A shorter one costs more calls, and a longer one may leave
// other machines idle at the end of the night.
const target = 5m
const max_run_length = 256

// Times one run. It's read over the whole run and not view by view, since a machine may render
// several views together and then confirm them all at once.
pub data Stopwatch {
  scene: Name?,  // The scene that it measures. It measures none if it missed the run's start.
  started: MonotonicTime,
  elapsed: Duration = 0s,
  views: Size = 0,
}

pub fn Stopwatch.count_view(edit self, now: MonotonicTime) {
  @elapsed = now - @started
  @views += 1
}

// Whether the run has taken so long that its size must have come from easier frames.
pub fn Stopwatch.is_overdue(self, now: MonotonicTime) -> Bool { now - @started >= target * 2 }

// Returns how many frames of a scene to give a machine. One scene's speed says little about
// another's, so a machine that's new to it gets a single frame to be measured by.
pub fn run_length(last_run: Stopwatch?, scene: Name, view_count: ViewCount) -> Size {
  measured = last_run else return 1
  if measured.scene != scene or measured.views == 0 { return 1 }
  frames_that_fit(measured.elapsed.micros().ceil_div(measured.views) * view_count)
}

fn frames_that_fit(micros_per_frame: Int) -> Size {
  // Even the slowest machine gets a frame, but nobody gets more than fit in the time.
  claim 1 <= result <= 256
  claim result == 1 or result * micros_per_frame <= 5m.micros()

  // One more wouldn't fit.
  claim result == 256 or (result + 1) * micros_per_frame > 5m.micros()

  if micros_per_frame <= 0 { return max_run_length }
  (target.micros() / micros_per_frame).clamp(1, max_run_length)
}
