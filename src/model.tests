// Compares the queue with a plain model of SPEC.md, through the protocol alone. The model never
// clears a view. It remembers which revision each came from, and works out the rest when asked.
import ./farm as farms { Farm, farm_after }

const length = 12
const view_count = 2

type Machine = m0 | m1 | m2
type Scene = sky | sea
type Number = Int where 0 <= it < length
type View = Int where 0 <= it < view_count

type Step =
  | next(Machine, Scene)
  | confirm(Machine, pick: u8, View)
  | finish(Machine)  // It confirms all of its run, whatever has happened since.
  | lose(Machine)
  | revise(Number, Number)
  | wait_five_minutes
  | restart

data ModelFrame {
  revision: Int = 1,
  sources: [Int; view_count] = [0; view_count],
  holder: Machine? = none,
}

fn ModelFrame.missing(self) -> List<Text> {
  [0, 1].filter(view => @sources[view] != @revision).map(view => "{view}")
}

fn ModelFrame.is_ready(self) -> Bool { @missing().is_empty() }

// What a machine was last told. It keeps this after it's lost.
data Order {
  id: Text,
  revision: Int,
  numbers: List<Int>,
  is_lost: Bool = false,
  timed_from: MonotonicTime?,
}

type Model {
  farm: Farm,
  frames: List<ModelFrame> = List.filled(length, ModelFrame {}),
  orders: Map<Machine, Order> = Map(),
  idle: Map<Machine, Scene> = Map(),
  latest_revision: Int = 1,
}

fn shot_of(number: Int) -> Str {
  if number < 5 { "a" } else { "b" }
}

fn scene_of(number: Int) -> Scene {
  if number < 5 { :sky } else { :sea }
}

fn spacing_of(number: Int) -> Int { [16, 8, 4, 2].first_where(each => number % each == 0) else 1 }
fn all_numbers() -> List<Int> { List.filled_by(length, number => number) }

fn Model.unfinished(self, holder: Machine?) -> List<Int> {
  all_numbers()
    .filter(number => @frames[number].holder == holder and not @frames[number].is_ready())
}

fn Model.release(edit self, machine: Machine) {
  for edit frame in @frames {
    if frame.holder == machine { frame.holder = none }
  }

  if edit @orders.get(machine) is some(order) { order.is_lost = true }
  @idle.swap_remove(machine)
}

fn Model.next(edit self, machine: Machine, loaded: Scene) {
  has_given_up = not @unfinished(machine).is_empty()
  @release(machine)
  waiting = @unfinished(none)
  widest = waiting.filter(number => waiting.all(other => spacing_of(other) <= spacing_of(number)))
  warm = widest.filter(number => scene_of(number) == loaded)
  allowed = if warm.is_empty() {
    widest.filter(number => not @idle.values().has(scene_of(number)))
  } else {
    warm
  }

  reply = @farm.send(machine.name, "NEXT {loaded.name}")
  if has_given_up or allowed.is_empty() {
    expect reply == "WAIT 5"
    if not has_given_up { @idle[machine] = loaded }
    return
  }

  words = reply.words().list()
  numbers = words[6..].map(item => item.cut(':').0.to_int() else panic("no frame"))
  expect not numbers.is_empty()
  for at, number in numbers {
    frame = @frames[number]
    expect allowed.has(number) and frame.holder is none
    expect words[2..6].join(" ")
      == "orion {shot_of(number)} {scene_of(number).name} {frame.revision}"
    expect words[6 + at] == "{number}:{frame.missing().join(",")}"
    @frames[number].holder = machine
  }

  @orders[machine] = Order {
    id: words[1],
    revision: @frames[numbers[0]].revision,
    numbers,
    timed_from: @farm.now,
  }
}

fn Model.confirm(edit self, machine: Machine, number: Int, view: Int) {
  edit order = @orders.get(machine) else panic("it has had a run")
  reply = @farm.send(machine.name, "DONE {order.id} {number} {view}")
  if order.is_lost {
    expect reply == "ERR gone"
    return
  }

  revision = order.revision
  timed_from = order.timed_from else @farm.now
  order.timed_from = timed_from
  if @farm.now - timed_from >= 10m {
    for at, each in @unfinished(machine) {
      if at > 0 { @frames[each].holder = none }
    }
  }

  counts = @frames[number].holder == machine
  if counts { @frames[number].sources[view] = revision }
  expect reply == "{if counts { "OK" } else { "STALE" }} {@unfinished(machine).size}"
}

fn Model.revise(edit self, first: Int, last: Int) {
  reply = @farm.artist("EDIT orion {shot_of(first)} {first} {last} {@latest_revision + 1}")
  if shot_of(first) != shot_of(last) {
    expect reply == "ERR outside"
    return
  }

  expect reply == "OK {last - first + 1}"
  @latest_revision += 1
  for number in first..=last {
    @frames[number].revision = @latest_revision
    @frames[number].holder = none
  }
}

fn Model.take_step(edit self, step: Step) {
  match step {
    :next(machine, loaded) => @next(machine, loaded)
    :confirm(machine, pick, view) => {
      numbers = @orders.get(machine)?.numbers else return
      @confirm(machine, numbers[pick % numbers.size], view)
    }
    :finish(machine) => for number in copy (@orders.get(machine)?.numbers else return) {
      for view in 0..view_count { @confirm(machine, number, view) }
    }
    :lose(machine) => {
      expect @farm.send(machine.name, "LEAVE") == "OK"
      @release(machine)
    }
    :revise(one, other) => @revise(min(one, other), max(one, other))
    :wait_five_minutes => {
      @farm.now += 5m
      @idle.clear()
    }
    :restart => {
      @farm.state.machines.clear()
      @idle.clear()
      for _, edit order in @orders { order.timed_from = none }
    }
  }
}

fn Model.check_reports(edit self) {
  for number, frame in copy @frames {
    stage = if frame.holder is none { "waiting" } else { "rendering" }
    progress = if frame.is_ready() { "ready" } else { "{stage} {frame.missing().join(",")}" }
    expect @farm.artist("FRAME orion {number}")
      == "OK {shot_of(number)} {frame.revision} {progress}"
  }

  ready = all_numbers().filter(number => @frames[number].is_ready())
  finest = [1, 2, 4, 8, 16].first_where(
    spacing => all_numbers().all(n => n % spacing != 0 or ready.has(n))
  )
  expect @farm.artist("PREVIEW orion")
    == if finest is some(spacing) { "OK {spacing}" } else { "OK none" }

  firsts = ready.filter(number => not ready.has(number - 1))
  lasts = ready.filter(number => not ready.has(number + 1))
  lines = List.filled_by(firsts.size, i => "\n{firsts[i]} {lasts[i]}")
  expect @farm.artist("STRETCHES orion 1") == "OK {lines.size}{lines.join("")}"
}

type HeadStart = Int where 0 <= it <= 6  // Runs grow longer once the first few are done.
type Steps = List<Step> where it.size <= 60

test "the queue agrees with the model, and one machine can always finish the show" (
  head_start: HeadStart,
  steps: Steps,
) {
  var model = Model {
    farm: farm_after(["SHOW orion 12 2", "SHOT orion a 0 4 sky 1", "SHOT orion b 5 11 sea 1"]),
  }

  for _ in 0..head_start {
    model.next(:m0, :sea)
    model.take_step(:finish(:m0))
  }

  for step in steps {
    model.take_step(step)
    model.check_reports()
  }

  for machine in Machine.all { model.take_step(:lose(machine)) }
  for _ in 0..length {
    model.next(:m0, :sky)
    model.take_step(:finish(:m0))
  }

  expect model.farm.artist("STRETCHES orion 1") == "OK 1\n0 11"
}
