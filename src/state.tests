// These tests break each rule in `State.rules` on purpose, which the commands never do.
import ./runs
import ./shows

const key: FrameKey = (ShotId(1), 0)

// Returns whether the rules allow this edit. It starts from two frames at revision 5. m0 has frame
// 0, with the first of its two views confirmed, and frame 1 is waiting.
fn is_allowed(make_edit: fn(edit State)) -> Bool {
  var before = State {}
  shows.add_show(edit before, "orion", Show { length: 2, view_count: 2 })
  shot = Shot { show: "orion", name: "a", span: Span { first: 0, last: 1 }, scene: "sky" }
  shows.add_shot(edit before, shot, 5)
  now = Clock.monotonic()
  before.note_call("m0", now)
  run = runs.start_next(edit before, "m0", none, now) else panic("a frame is waiting")
  expect runs.confirm(edit before, "m0", run, 0, 0, now)

  var after = copy before, tx = saved_state.fake_tx("", Moment.epoch())
  make_edit(edit after)
  saved_state.run_rules(before, after, edit tx)
  tx.broken_rule is none
}

test "a frame starts again only at a newer revision" {
  expect is_allowed(state => state.frames.put(key, Frame(6, 2, level: 5)))
  expect not is_allowed(state => state.frames.put(key, Frame(5, 2, level: 5)))
  expect not is_allowed(state => state.frames.put(key, Frame(4, 2, level: 5)))
}

test "a new revision can't arrive with a view" {
  var frame = Frame(6, 2, level: 5)
  frame.assign(RunId(9))
  expect frame.confirm(RunId(9), 6, 0)
  frame.release(RunId(9))
  expect not is_allowed(state => state.frames.put(key, frame))
}

test "a frame can't be removed from a shot that stays" {
  expect is_allowed(state => shows.drop_shot(edit state, "orion", "a"))
  expect not is_allowed(state => state.frames.remove((ShotId(1), each(0, 1))))
}

test "a run can't end and keep its frames" {
  expect is_allowed(state => runs.end(edit state, "m0"))
  expect not is_allowed(state => state.runs.remove("m0"))
}

test "a frame can't go to a second machine" {
  second = Run { id: RunId(2), shot: ShotId(1), revision: 5, frames: [0] }
  expect not is_allowed(state => state.runs.put("m1", second))
}

test "a frame can't be marked with a run that doesn't list it" {
  id = RunId(each(1, 2))  // m0's run, or one that doesn't exist
  expect not is_allowed(state => state.edit_frame((ShotId(1), 1), frame => frame.assign(id)))
}

test "a new run has to list every frame that's marked with it" {
  for numbers in [List<FrameNumber>(), [1]] {
    is_listed = is_allowed(state => {
      state.edit_frame((ShotId(1), 1), frame => frame.assign(RunId(2)))
      state.runs.put("m1", Run { id: RunId(2), shot: ShotId(1), revision: 5, frames: numbers })
      state.next_run = RunId(3)
    })

    expect is_listed == numbers.has(1)
  }
}

test "a revised frame can't stay with its run" {
  var frame = Frame(6, 2, level: 5)
  frame.assign(RunId(1))
  expect not is_allowed(state => state.frames.put(key, frame))
}

test "a run can't stop listing a frame that it has" {
  run = Run { id: RunId(1), shot: ShotId(1), revision: 5, frames: [1] }
  expect not is_allowed(state => state.runs.put("m0", run))
}
