// Runs a farm for a night in which any of the views may be impossible to render.
import ./farm as farms { Farm, farm_after }

const length = 6
const view_count = 2

type ShowName = orion | lyra
type Number = Int where 0 <= it < length
type View = Int where 0 <= it < view_count
type BrokenViews = List<(ShowName, Number, View)> where it.size <= 12

// What a machine does at a broken view. One that hangs is recalled, and one that says so sends
// FAIL.
type Trouble = crashes | hangs | says_so | sometimes_says_so

data Machine { trouble: Trouble, loaded: ShowName? }
type Machines = List<Machine> where 1 <= it.size <= 4

// Asks for a run, and renders it until a broken view stops it. Returns whether there was a run.
fn take_turn(edit farm: Farm, name: Str, machine: Machine, broken: BrokenViews) -> Bool {
  reply = farm.send(name, "NEXT {machine.loaded?.name else ""}")
  words = reply.words().list()
  ["RUN", id, show, ..] = words else return false
  sends_fail = machine.trouble is :says_so
    or (machine.trouble is :sometimes_says_so and id.to_int() is some(n) and n % 2 == 0)

  for item in words[6..] {
    (number, views) = item.cut(':')
    for view in (views else panic("no views")).split(',') {
      if broken.any(bad => "{bad.0.name} {bad.1} {bad.2}" == "{show} {number} {view}") {
        if sends_fail {
          answer = farm.send(name, "FAIL {id} {number}")
          expect answer == "WAIT 5" or answer.starts_with("OK")
          break
        }

        if machine.trouble is :hangs { expect farm.artist("RECALL {name}") == "OK" }
        return true
      }

      expect farm.send(name, "DONE {id} {number} {view}").starts_with("OK")
    }
  }

  true
}

test "whichever frames are broken, the rest are rendered and the machines come to rest" (
  machines: Machines,
  broken: BrokenViews,
) {
  var farm = farm_after([
    "SHOW orion {length} {view_count}",
    "SHOT orion a 0 {length - 1} orion 1",
    "SHOW lyra {length} {view_count}",
    "SHOT lyra a 0 {length - 1} lyra 1",
  ])

  var last_run = farm.now
  morning = farm.now + 1h
  while farm.now - last_run < 20s and farm.now < morning {
    for i, machine in machines {
      if take_turn(edit farm, "m{i}", machine, broken) { last_run = farm.now }
    }

    farm.now += 5s
  }

  for show in ShowName.all {
    for number in 0..length {
      is_broken = broken.any(bad => bad.0 == show and bad.1 == number)
      frame = farm.artist("FRAME {show.name} {number}")
      expect (frame == "OK a 1 ready") == not is_broken
      expect frame.contains("aside") == (is_broken and machines.size > 2)

      failed = farm.artist("FAILED {show.name} {number} {number}")
      expect if is_broken { failed.starts_with("OK 1\n{number} a m") } else { failed == "OK 0" }
    }
  }

  expect farm.now < morning
}
