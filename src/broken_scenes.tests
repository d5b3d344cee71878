// Runs a farm for a night in which any of the views may be impossible to render.
import ./farm as farms { Farm, farm_after }

const length = 6
const view_count = 2

type ShowName = orion | lyra
type Number = Int where 0 <= it < length
type View = Int where 0 <= it < view_count
type BrokenViews = List<(ShowName, Number, View)> where it.size <= 12

// What a machine does at a broken view. One that hangs is recalled, and one that says so sends
// FAIL.
type Trouble = crashes | hangs | says_so | sometimes_says_so

data Machine { trouble: Trouble, loaded: ShowName? }
type Machines = List<Machine> where 1 <= it.size <= 4

// Asks for a run, and renders it until a broken view stops it. Returns the run's show, if there was
// a run. `is_broken` is given a show, a frame and a view, with spaces between.
fn take_turn(
  edit farm: Farm,
  name: Str,
  machine: Machine,
  is_broken: fn(Str) -> Bool,
) -> ShowName? {
  run = try farm.take_run(name, "NEXT {machine.loaded?.name else ""}")
  sends_fail =
    machine.trouble is :says_so or (machine.trouble is :sometimes_says_so and run.id % 2 == 0)

  for frame in run.frames {
    for view in frame.views {
      if is_broken("{run.show} {frame.number} {view}") {
        if sends_fail {
          answer = farm.send(name, "FAIL {run.id} {frame.number}")
          expect answer == "WAIT 5" or answer.starts_with("OK")
          break
        }

        if machine.trouble is :hangs { expect farm.artist("RECALL {name}") == "OK" }
        return ShowName.from_name(run.show)
      }

      expect farm.send(name, "DONE {run.id} {frame.number} {view}").starts_with("OK")
    }
  }

  ShowName.from_name(run.show)
}

test "whichever frames are broken, the rest are rendered and the machines come to rest" (
  machines: Machines,
  broken: BrokenViews,
) {
  var farm = farm_after([
    "SHOW orion {length} {view_count}",
    "SHOT orion a 0 {length - 1} orion 1",
    "SHOW lyra {length} {view_count}",
    "SHOT lyra a 0 {length - 1} lyra 1",
  ])

  var last_run = farm.now
  morning = farm.now + 1h
  while farm.now - last_run < 20s and farm.now < morning {
    for i, machine in machines {
      show = take_turn(edit farm, "m{i}", machine, view => {
        broken.any(bad => "{bad.0.name} {bad.1} {bad.2}" == view)
      })

      if show is not none { last_run = farm.now }
    }

    farm.now += 5s
  }

  for show in ShowName.all {
    for number in 0..length {
      is_broken = broken.any(bad => bad.0 == show and bad.1 == number)
      frame = farm.artist("FRAME {show.name} {number}")
      expect (frame == "OK a 1 ready") == not is_broken
      expect frame.contains("aside") == (is_broken and machines.size > 2)

      failed = farm.artist("FAILED {show.name} {number} {number}")
      expect if is_broken { failed.starts_with("OK 1\n{number} a m") } else { failed == "OK 0" }
    }
  }

  expect farm.now < morning
}

type BrokenLength = Int where 1 <= it <= 24

// The machines' loaded scenes never change, so they also reserve shots against each other.
test "a shot that's broken throughout costs a healthy show ten runs a machine, and is still tried" (
  machines: Machines,
  broken_length: BrokenLength,
  first_healthy: Number,
) {
  var farm = farm_after([
    "SHOW orion {broken_length} 1",
    "SHOT orion a 0 {broken_length - 1} orion 1",
    "SHOW lyra {length} 1",
    "SHOT lyra a {first_healthy} {length - 1} lyra 1",
  ])

  var wasted = List.filled(machines.size, 0), last_run = farm.now
  while farm.now - last_run < 20s {
    for i, machine in machines {
      is_healthy_done = farm.artist("PREVIEW lyra {first_healthy} {length - 1}") == "OK 1"
      show = take_turn(edit farm, "m{i}", machine, view => view.starts_with("orion")) else continue
      last_run = farm.now
      if show is :orion and not is_healthy_done { wasted[i] += 1 }
      expect wasted[i] <= 10
    }

    farm.now += 5s
  }

  expect farm.artist("PREVIEW lyra {first_healthy} {length - 1}") == "OK 1"
  for line in farm.artist("FAILED orion").lines()[1..] {
    expect line.split(',').count() == min(machines.size * 2, 5)
  }

  expect farm.artist("FAILED orion").lines()[0] == "OK {broken_length}"
}
