// One frame, and the rules for changing it. Other modules can't write its fields.
must not panic

import server/store
import ./terms { Level, Revision, RunId, View, ViewCount }

// A machine isn't given a frame that it has failed this many times.
const failures_to_bar = 2

// Nobody is given a frame with this many failures. It takes at least three machines to get there.
const failures_to_set_aside = 5

pub type Frame {
  pub readonly revision: Revision,
  pub readonly view_count: ViewCount,
  pub readonly run: RunId? = none,  // The run that has it, or that finished it.
  missing: u64,  // It has a bit for each view that hasn't been confirmed for this revision.
  pub readonly failures: List<Text> = [],  // The machine's name for each one, oldest first.
  // A copy of the level that its show gives its number, since an index can only read the row.
  pub readonly level: Level = terms.usual_level,
} where missing < u64(1) << view_count

pub Frame is store.Row, Equal

pub fn Frame.new(revision: Revision, view_count: ViewCount, level: Level) -> Frame {
  claim result.revision == revision and result.view_count == view_count and result.run is none
  claim every view in 0..terms.max_views { result.lacks(view) == (view < view_count) }
  claim result.failures.is_empty() and result.level == level

  Frame { revision, view_count, missing: (u64(1) << view_count) - 1, level }
}

// Whether the frame is at that revision, in no run, with no view confirmed and no failure.
pub spec fn Frame.is_new_at(self, revision: Revision) -> Bool {
  @revision == revision
    and @run is none
    and @failures.is_empty()
    and every view in 0..terms.max_views { @lacks(view) == (view < @view_count) }
}

// Whether the frame has such a view, and still needs it.
pub fn Frame.lacks(self, view: View) -> Bool { ((@missing >> view) & 1) == 1 }

pub fn Frame.missing_views(self) -> List<View> {
  var views = List<View>()
  for view in 0..@view_count {
    if @lacks(view) { views.push(view) }
  }

  views
}

pub fn Frame.missing_count(self) -> Size { @missing.count_ones() }

pub fn Frame.is_ready(self) -> Bool {
  claim result == every view in 0..terms.max_views { not @lacks(view) }

  @missing == 0
}

pub fn Frame.is_set_aside(self) -> Bool {
  claim result == (@failures.size >= 5)

  @failures.size >= failures_to_set_aside
}

pub fn Frame.is_waiting(self) -> Bool {
  // No frame is forgotten. One that isn't waiting is ready, in a run, set aside or paused.
  claim result != (@is_ready() or @run is not none or @failures.size >= 5 or @level == 0)

  @needs_a_run() and @level > 0
}

pub fn Frame.is_paused(self) -> Bool { @needs_a_run() and @level == 0 }

// Whether it's on its way to being ready, with no help from an artist.
pub fn Frame.is_live(self) -> Bool { not @is_ready() and not @is_set_aside() and @level > 0 }

fn Frame.needs_a_run(self) -> Bool { @run is none and not @is_ready() and not @is_set_aside() }

pub spec fn Frame.failures_by(self, machine: Str) -> Int {
  @failures.count(name => name == machine)
}

// Whether the machine has failed the frame too often to be given it again.
pub fn Frame.bars(self, machine: Str) -> Bool {
  claim result == (@failures_by(machine) >= 2)

  @failures.count(name => name == machine) >= failures_to_bar
}

// Waiting frames that bar the same machines share a lane of the queue, so a machine can pass over
// all of them at once. A frame can't bar more than two before it's set aside, so the first and last
// of their names are all of them.
pub data Lane { has_bars: Bool, first_barred: Text, last_barred: Text }

pub Lane is Ordered

pub const open_lane = Lane { has_bars: false, first_barred: "", last_barred: "" }

pub fn Lane.names(self) -> (Text, Text) { (@first_barred, @last_barred) }

pub fn Lane.bars(self, machine: Str) -> Bool {
  @has_bars and (machine == @first_barred or machine == @last_barred)
}

pub fn Frame.lane(self) -> Lane {
  claim if @is_waiting() {
    every machine: Text { result.bars(machine) == @bars(machine) }
  }

  barred = @failures.filter(name => @bars(name))
  (some(first_barred), some(last_barred)) = (barred.min(), barred.max()) else return open_lane
  Lane { has_bars: true, first_barred, last_barred }
}

pub spec fn Frame.with_run(self, run: RunId?) -> Frame { Frame { ..self, run } }

pub spec fn Frame.with_level(self, level: Level) -> Frame { Frame { ..self, level } }

pub spec fn Frame.without_failures(self) -> Frame { Frame { ..self, failures: [] } }

// Whether the two have the same revision and the same views.
pub spec fn Frame.has_work_of(self, other: Frame) -> Bool {
  @revision == other.revision and @view_count == other.view_count and @missing == other.missing
}

// Whether this is the earlier frame, with one more failure under that name.
pub spec fn Frame.is_failed_once_more(self, earlier: Frame, machine: Str) -> Bool {
  @without_failures() == earlier.without_failures() and @failures == earlier.failures + [machine]
}

// Whether this is the earlier frame, with the failures of that machine's FAIL. That's two, or one
// if two would make six, or would give three to one of only two machines.
pub spec fn Frame.has_fail_added(self, earlier: Frame, machine: Str) -> Bool {
  has_room = earlier.failures.size < 4
    and (earlier.failures_by(machine) == 0 or earlier.has_failed_two_besides(machine))

  @without_failures() == earlier.without_failures()
    and @failures
      == if has_room {
        earlier.failures + [machine] + [machine]
      } else {
        earlier.failures + [machine]
      }
}

pub fn Frame.assign(edit self, run: RunId) {
  require @is_waiting()
  claim self == Frame { ..old self, run }

  @run = run
}

// Puts the frame back in the queue, if that run has it.
pub fn Frame.release(edit self, run: RunId) {
  // The views that were confirmed are kept.
  claim self == if old @run == run { Frame { ..old self, run: none } } else { old self }

  if @run == run { @run = none }
}

pub fn Frame.add_failure(edit self, machine: Str) { @failures.push(machine) }

// A FAIL adds two failures, or just one if there's no room for both.
pub fn Frame.add_failures_of_fail(edit self, machine: Str) {
  claim @has_fail_added(old self, machine)
  claim @bars(machine) or @is_set_aside()

  @add_failure(machine)
  if @is_set_aside() { return }

  // With a third under one name, two machines alone could set the frame aside.
  if @bars(machine) and not @has_failed_two_besides(machine) { return }
  @add_failure(machine)
}

// Whether at least two other machines have failed the frame.
pub fn Frame.has_failed_two_besides(self, machine: Str) -> Bool {
  claim result == every other: Text {
    any name in @failures { name != machine and name != other }
  }

  another = @failures.first_where(name => name != machine) else machine
  @failures.any(name => name != machine and name != another)
}

pub fn Frame.clear_failures(edit self) { @failures = [] }

pub fn Frame.set_level(edit self, level: Level) { @level = level }

// Records a view that a run rendered at a revision, and returns whether it counts.
pub fn Frame.confirm(edit self, run: RunId, revision: Revision, view: View) -> Bool {
  // A view counts exactly when it's of the current revision, and from the run that has the frame.
  claim result == (old @run == run and old @revision == revision)
  claim every other in 0..terms.max_views {
    @lacks(other) == ((old self).lacks(other) and not (result and other == view))
  }

  claim @run == old @run and @revision == old @revision and @view_count == old @view_count
  claim @level == old @level

  // Only a view that's newly confirmed clears the failures.
  claim if result and (old self).lacks(view) {
    @failures.is_empty()
  } else {
    @failures == old @failures
  }

  if @run != run or @revision != revision { return false }
  if @lacks(view) { @clear_failures() }
  @missing &= ~(u64(1) << view)
  true
}

// Starts the frame again at a newer revision.
pub fn Frame.revise(edit self, revision: Revision) {
  require revision > @revision

  // No view of the old revision is kept, and the run that was rendering it loses the frame.
  claim @revision == revision and @view_count == old @view_count and @run is none
  claim every view in 0..terms.max_views { @lacks(view) == (view < @view_count) }
  claim @failures.is_empty() and @level == old @level

  self = Frame(revision, @view_count, @level)
}
