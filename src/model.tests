// Compares the queue with a plain model of SPEC.md, through the protocol alone. The model never
// clears a view. It remembers which revision each came from, and works out the rest when asked.
import ./farm as farms { Farm }

const max_length = 12

// There are few of each, so that steps often meet. One show's name begins with the other's.
type ShowName = orion | orion2
type ShotName = a | b | c
type Machine = m0 | m1 | m2
type Scene = sky | sea
type Number = Int where 0 <= it < max_length

type Step =
  | next(Machine, Scene)
  | confirm(Machine, pick: u8, view_pick: u8)
  | finish(Machine)                     // It confirms all of its run, whatever has happened since.
  | pose_as(Machine, owner: Machine)    // It confirms a view of the owner's run.
  | fail_frame(Machine, pick: u8)       // It names a frame that its run was given.
  | fail_any(Machine, Machine, Number)  // It names the second machine's run, and any frame.
  | fail_next(Machine, Scene)           // It sends NEXT, and then fails the first frame.
  | crash(Machine, Scene)               // It sends NEXT twice.
  | beat(Machine)
  | leave(Machine)
  | recall(Machine)
  | recall_run(Machine, runs_ago: Age)  // It names one of the latest runs, whoever had it.
  | keep_crashing(Machine, Scene)       // It sends NEXT four times.
  | keep_failing(Machine, Scene)        // It takes five runs, and fails the first frame of each.
  | all_crash(Scene)                    // Each machine in turn keeps crashing.
  | add_show(ShowName, last: Number, ViewCount)
  | add_shot(ShowName, ShotName, Number, Number, Scene, Revision)
  | fill_gap(pick: u8, size: Number, Scene, Revision)  // This shot fits, if there's room for any.
  | drop_shot(ShowName, ShotName)
  | drop_show(ShowName)
  | retry(ShowName, ShotName)
  | set_level(ShowName, Level, Number, Number)
  | set_show_level(ShowName, Level)
  | clear_show(ShowName)  // It drops each shot, and then the show.
  | revise(ShowName, ShotName, Number, Number, revision: Revision)
  | revise_inside(pick: u8, u8, u8)  // This edit is always accepted.
  | report(ShowName, Number, Number, shortest: Shortest)
  | wait(Seconds)
  | wait_five_minutes
  | wait_most_of_half_an_hour
  | restart

// Each of the levels that mean something special is drawn often.
table Level | number: Int {
  paused    | 0
  low       | 1
  usual     | 5
  high      | 6
  top       | 9
}

type Revision = Int where 1 <= it <= 4

// A run of the model adds one of these to each revision that it draws, so that they still meet.
table Era      | offset: Int {
  small        | 0
  near_100     | 98
  dates        | 20_270_100
  near_32_bits | 4_294_967_294
  huge         | 9_223_372_036_854_775_000
}

type ViewCount = Int where 1 <= it <= 3
type Age = Int where 0 <= it <= 3
type Shortest = Int where 1 <= it <= 4
type Seconds = Int where 10 <= it <= 200  // No idle machine reserves a scene for this long.

data ModelShow { length: Int, view_count: Int, levels: List<Int> = List.filled(max_length, 5) }
data ModelShot { show: ShowName, name: ShotName, first: Int, last: Int, scene: Scene }

data ModelFrame {
  shot: ModelShot,
  number: Int,
  revision: Int,
  sources: List<Int>,  // The revision that each view was last confirmed for, or 0.
  holder: Machine? = none,
  failures: List<Machine> = [],
}

fn ModelFrame.missing(self) -> List<Text> {
  up_to(@sources.size).filter(view => @sources[view] != @revision).map(view => "{view}")
}

fn ModelFrame.is_ready(self) -> Bool { @missing().is_empty() }

fn ModelFrame.may_go_to(self, machine: Machine) -> Bool {
  @failures.size < 5 and @failures.count(each => each == machine) < 2
}

fn ModelFrame.spacing(self) -> Int {
  [16, 8, 4, 2].first_where(each => @number % each == 0) else 1
}

// What a machine was last told. It keeps this after its run has ended.
data Order {
  id: Text,
  shot: ModelShot,
  view_count: Int,
  revision: Int,
  numbers: List<Int>,
  has_ended: Bool = false,
  timed_from: MonotonicTime?,
}

// When a machine was given its latest run, and when it confirmed each view of it.
data Timing { scene: Scene, given: MonotonicTime, confirmed: List<MonotonicTime> = [] }

// One failure that counts toward putting a shot off.
data Setback { machine: Machine, shot: ModelShot, time: MonotonicTime }

type Model {
  farm: Farm = Farm {},
  era: Era,
  shows: Map<ShowName, ModelShow> = Map(),
  shots: List<ModelShot> = [],    // in the order in which they were submitted
  frames: List<ModelFrame> = [],  // in that order too
  orders: Map<Machine, Order> = Map(),
  idle: Map<Machine, Scene> = Map(),
  rests: Map<Machine, MonotonicTime> = Map(),  // when each one ends
  setbacks: List<Setback> = [],
  timings: Map<Machine, Timing> = Map(),  // of the runs that were given since the last restart
  confirmed: List<MonotonicTime> = [],    // when each view was, since then
}

fn up_to(end: Int) -> List<Int> { List.filled_by(end, number => number) }

fn Model.unfinished(self, holder: Machine?) -> List<ModelFrame> {
  @frames.filter(frame => frame.holder == holder and not frame.is_ready())
}

fn Model.frame(edit self, shot: ModelShot, number: Int) -> edit ModelFrame {
  at = @frames.find_where(frame => frame.shot == shot and frame.number == number)
  @frames[at else panic("the shot has that frame")]
}

fn Model.level_of(self, frame: ModelFrame) -> Int {
  (@shows.get(frame.shot.show) else panic("a shot has a show")).levels[frame.number]
}

fn Model.find_shot(self, show: ShowName, name: ShotName) -> ModelShot? {
  @shots.first_where(shot => shot.show == show and shot.name == name)
}

// Returns the order that a machine is working on.
fn Model.run_of(self, machine: Machine) -> Order? {
  order = try @orders.get(machine)
  if order.has_ended { none } else { order }
}

fn Model.release(edit self, machine: Machine) {
  for edit frame in @frames {
    if frame.holder == machine { frame.holder = none }
  }

  if edit @orders.get(machine) is some(order) { order.has_ended = true }
}

// Ends a run as a NEXT or a RECALL does.
fn Model.give_up(edit self, machine: Machine) {
  if @unfinished(machine).first() is some(first) {
    @frame(first.shot, first.number).failures.push(machine)
    @setbacks.push(Setback { machine, shot: first.shot, time: @farm.now })
  }

  @release(machine)
}

// ## Machines

fn Model.puts_off(self, machine: Machine, shot: ModelShot) -> Bool {
  own = @setbacks.filter(each => each.machine == machine and each.shot == shot)
  own.size >= 10 and own.any(each => @farm.now < each.time + 30m)
}

// Returns the frames of the highest level that a machine may be given.
fn Model.top_level(self, asker: Machine) -> List<ModelFrame> {
  open = @unfinished(none).filter(frame => frame.may_go_to(asker) and @level_of(frame) != 0)
  open.filter(frame => open.all(other => @level_of(other) <= @level_of(frame)))
}

// Whether a frame has to wait for others only because the machine puts its shot off.
fn Model.passes_over(self, asker: Machine) -> Bool {
  top = @top_level(asker)
  others = top.filter(frame => not @puts_off(asker, frame.shot))
  not others.is_empty() and top.any(frame => {
    @puts_off(asker, frame.shot) and others.all(other => other.spacing() <= frame.spacing())
  })
}

// Returns the frames that a machine's next run may have, in the order in which it gets them.
fn Model.on_offer(self, asker: Machine, loaded: Scene) -> List<ModelFrame> {
  top = @top_level(asker)
  others = top.filter(frame => not @puts_off(asker, frame.shot))
  waiting = if others.is_empty() { top } else { others }
  widest = waiting.filter(frame => waiting.all(other => other.spacing() <= frame.spacing()))
  warm = widest.filter(frame => frame.shot.scene == loaded)
  allowed = if warm.is_empty() {
    widest.filter(frame => {
      leader = widest.filter(other => other.shot == frame.shot)[0]
      not @idle.any((machine, scene) => scene == frame.shot.scene and leader.may_go_to(machine))
    })
  } else {
    warm
  }

  first = allowed.min_by(frame => {
    Machine.all.count(machine => @run_of(machine)?.shot.scene == frame.shot.scene)
  }) else return []

  allowed.filter(frame => frame.shot == first.shot)
}

// Whether the machine has shown that it can render so many of a scene's views in five minutes.
fn Model.has_time_for(self, machine: Machine, scene: Scene, views: Int) -> Bool {
  timing = @timings.get(machine) else return false
  ended = timing.confirmed.last() else return false
  timing.scene == scene and (ended - timing.given) * views <= 5m * timing.confirmed.size
}

// A run has the first frame on offer, and as many more of that revision as there's time for.
fn Model.run_size(self, machine: Machine, offered: [ModelFrame]) -> Int {
  first = offered[0]
  for size in 1..offered.size {
    fits = @has_time_for(machine, first.shot.scene, (size + 1) * first.sources.size)
    if not fits or offered[size].revision != first.revision { return size }
  }

  offered.size
}

fn run_reply(order: Order, frames: [ModelFrame]) -> Text {
  shot = order.shot
  items = frames.map(frame => " {frame.number}:{frame.missing().join(",")}").join("")
  "RUN {order.id} {shot.show.name} {shot.name.name} {shot.scene.name} {order.revision}{items}"
}

fn Model.next(edit self, machine: Machine, loaded: Scene) {
  has_given_up = not @unfinished(machine).is_empty()
  @give_up(machine)
  @idle.swap_remove(machine)
  offered = @on_offer(machine, loaded)

  reply = @farm.send(machine.name, "NEXT {loaded.name}")
  must_wait = has_given_up or (@rests.get(machine) is some(end) and @farm.now < end)
  if must_wait or offered.is_empty() {
    expect reply == "WAIT 5"
    if not must_wait and not @passes_over(machine) { @idle[machine] = loaded }
    return
  }

  words = reply.words().list()
  expect words.size > 6
  given = offered.first_items(@run_size(machine, offered))
  order = Order {
    id: words[1],
    shot: given[0].shot,
    view_count: given[0].sources.size,
    revision: given[0].revision,
    numbers: given.map(frame => frame.number),
    timed_from: @farm.now,
  }

  expect reply == run_reply(order, given)
  expect given.all(frame => frame.revision == order.revision)
  expect @orders.all((_, other) => other.id != order.id)
  for number in order.numbers { @frame(order.shot, number).holder = machine }
  @orders[machine] = order
  @timings[machine] = Timing { scene: order.shot.scene, given: @farm.now }
}

// Notes a call about a run. One that's ten minutes old keeps only the frame that it has reached.
fn Model.check_in(edit self, machine: Machine) {
  edit order = @orders.get(machine) else panic("it has a run")
  timed_from = order.timed_from else @farm.now
  order.timed_from = timed_from
  if @farm.now - timed_from < 10m { return }
  for at, frame in @unfinished(machine) {
    if at > 0 { @frame(frame.shot, frame.number).holder = none }
  }
}

fn Model.confirm(edit self, machine: Machine, order: Order, number: Int, view: Int) {
  reply = @farm.send(machine.name, "DONE {order.id} {number} {view}")
  if @run_of(machine)?.id != order.id {
    expect reply == "ERR gone"
    return
  }

  @check_in(machine)
  edit frame = @frame(order.shot, number)
  counts = frame.holder == machine
  if counts and frame.sources[view] != order.revision {
    frame.sources[view] = order.revision
    frame.failures.clear()
    @confirmed.push(@farm.now)
    @setbacks.retain(each => each.machine != machine or each.shot != order.shot)
    if edit @timings.get(machine) is some(timing) { timing.confirmed.push(@farm.now) }
  }

  expect reply == "{if counts { "OK" } else { "STALE" }} {@unfinished(machine).size}"
}

fn Model.fail_frame(edit self, machine: Machine, order: Order, number: Int) {
  reply = @farm.send(machine.name, "FAIL {order.id} {number}")
  is_own = @run_of(machine)?.id == order.id
  if not is_own or not order.numbers.has(number) {
    expect reply == if is_own { "ERR outside" } else { "ERR gone" }
    return
  }

  @check_in(machine)
  edit frame = @frame(order.shot, number)
  if frame.holder != machine or frame.is_ready() {
    expect reply == "STALE {@unfinished(machine).size}"
    return
  }

  frame.holder = none
  earlier = frame.failures.size
  frame.failures.extend([machine, machine])
  frame.failures.truncate(5)

  // Rule 8 outranks the second failure.
  if Set.of(frame.failures).size < 3 and frame.failures.count(each => each == machine) == 3 {
    _ = frame.failures.pop()
  }

  for _ in earlier..frame.failures.size {
    @setbacks.push(Setback { machine, shot: order.shot, time: @farm.now })
  }

  left = @unfinished(machine).size
  expect reply == if left == 0 { "WAIT 5" } else { "OK {left}" }
}

fn Model.beat(edit self, machine: Machine) {
  reply = @farm.send(machine.name, "BEAT {@orders.get(machine)?.id else "0"}")
  order = @run_of(machine) else {
    expect reply == "ERR gone"
    return
  }

  @check_in(machine)
  expect reply == run_reply(order, @unfinished(machine))
}

// ## Artists

fn Model.add_show(edit self, name: ShowName, show: ModelShow) {
  expect @farm.artist("SHOW {name.name} {show.length} {show.view_count}")
    == if @shows.has(name) { "ERR exists" } else { "OK" }
  if not @shows.has(name) { @shows[name] = show }
}

fn Model.is_free(self, show: ShowName, number: Int) -> Bool {
  number < (@shows.get(show)?.length else 0)
    and not @frames.any(frame => frame.shot.show == show and frame.number == number)
}

fn Model.shot_reply(self, shot: ModelShot) -> Str {
  show = @shows.get(shot.show) else return "ERR missing"
  if shot.last >= show.length { return "ERR outside" }
  if @find_shot(shot.show, shot.name) is not none { return "ERR exists" }
  fits = up_to(shot.last + 1)[shot.first..].all(number => @is_free(shot.show, number))
  if fits { "OK" } else { "ERR overlap" }
}

fn Model.add_shot(edit self, shot: ModelShot, revision: Int) {
  reply = @farm.artist(
    "SHOT {shot.show.name} {shot.name.name} {shot.first} {shot.last} {shot.scene.name} {revision}"
  )
  expect reply == @shot_reply(shot)
  if reply != "OK" { return }

  @shots.push(shot)
  sources = List.filled(@shows.get(shot.show)?.view_count else panic("it has a show"), 0)
  for number in shot.first..=shot.last {
    @frames.push(ModelFrame { shot, number, revision, sources })
  }
}

fn Model.fill_gap(edit self, pick: Int, size: Int, scene: Scene, revision: Int) {
  gaps = ShowName.all.flat_map(show => {
    up_to(max_length).filter(number => @is_free(show, number)).map(number => (show, number))
  })

  if gaps.is_empty() { return }
  (show, first) = gaps[pick % gaps.size]
  name = ShotName.all.first_where(name => @find_shot(show, name) is none) else return
  var last = first
  while last < first + size and @is_free(show, last + 1) { last += 1 }
  @add_shot(ModelShot { show, name, first, last, scene }, revision)
}

fn Model.drop_shot(edit self, show: ShowName, name: ShotName) {
  reply = @farm.artist("DROP {show.name} {name.name}")
  shot = @find_shot(show, name) else {
    expect reply == "ERR missing"
    return
  }

  expect reply == "OK"
  @shots.retain(other => other != shot)
  @frames.retain(frame => frame.shot != shot)
  @setbacks.retain(each => each.shot != shot)
  for machine in Machine.all {
    if @run_of(machine)?.shot == shot { @release(machine) }
  }
}

fn Model.drop_show(edit self, show: ShowName) {
  reply = @farm.artist("DROP {show.name}")
  if @shots.any(shot => shot.show == show) {
    expect reply == "ERR used"
  } else {
    expect reply == if @shows.has(show) { "OK" } else { "ERR missing" }
    @shows.swap_remove(show)
  }
}

fn Model.revise(edit self, show: ShowName, name: ShotName, first: Int, last: Int, revision: Int) {
  reply = @farm.artist("EDIT {show.name} {name.name} {first} {last} {revision}")
  shot = @find_shot(show, name) else {
    expect reply == "ERR missing"
    return
  }

  covered = @frames.filter(frame => frame.shot == shot and first <= frame.number <= last)
  if covered.size < last - first + 1 {
    expect reply == "ERR outside"
  } else if covered.any(frame => frame.revision > revision) {
    expect reply == "ERR stale"
  } else {
    older = covered.filter(frame => frame.revision < revision)
    expect reply == "OK {older.size}"
    for frame in older {
      @frame(shot, frame.number) = ModelFrame { ..frame, revision, holder: none, failures: [] }
      @setbacks.retain(each => each.shot != shot)
    }
  }
}

fn Model.retry(edit self, show: ShowName, name: ShotName) {
  reply = @farm.artist("RETRY {show.name} {name.name}")
  shot = @find_shot(show, name) else {
    expect reply == "ERR missing"
    return
  }

  failed = @frames.filter(frame => frame.shot == shot and not frame.failures.is_empty())
  expect reply == "OK {failed.size}"
  for frame in failed { @frame(shot, frame.number).failures.clear() }
  @setbacks.retain(each => each.shot != shot)
}

// `words` is how the request names the part.
fn Model.set_level(edit self, name: ShowName, level: Level, part: [Int], words: Str) {
  reply = @farm.artist("PRIORITY {name.name} {level.number} {words}")
  edit show = @shows.get(name) else {
    expect reply == "ERR missing"
    return
  }

  fits = part.all(number => number < show.length)
  expect reply == if fits { "OK" } else { "ERR outside" }
  if fits {
    for number in part { show.levels[number] = level.number }
  }
}

// ## Reports

fn listing(lines: [Text]) -> Text { "OK {lines.size}{lines.map(line => "\n{line}").join("")}" }

// `words` is how the request names the part.
fn Model.check_part(edit self, show: ShowName, part: [Int], shortest: Int, words: Str) {
  replies = (
    @farm.artist("PREVIEW {show.name} {words}"),
    @farm.artist("STRETCHES {show.name} {shortest} {words}"),
    @farm.artist("FAILED {show.name} {words}"),
    @farm.artist("ETA {show.name} {words}"),
  )

  length = @shows.get(show)?.length else {
    expect replies == ("ERR missing", "ERR missing", "ERR missing", "ERR missing")
    return
  }

  if part.any(number => number >= length) {
    expect replies == ("ERR outside", "ERR outside", "ERR outside", "ERR outside")
    return
  }

  ready = part.filter(number => {
    @frames.any(frame => frame.shot.show == show and frame.number == number and frame.is_ready())
  })

  finest = [1, 2, 4, 8, 16].first_where(spacing => {
    played = part.filter(number => number % spacing == 0)
    not played.is_empty() and played.all(number => ready.has(number))
  })

  expect replies.0 == if finest is some(spacing) { "OK {spacing}" } else { "OK none" }

  firsts = ready.filter(number => not ready.has(number - 1))
  lasts = ready.filter(number => not ready.has(number + 1))
  long_enough = up_to(firsts.size).filter(i => lasts[i] - firsts[i] + 1 >= shortest)
  expect replies.1 == listing(long_enough.map(i => "{firsts[i]} {lasts[i]}"))

  failed = @frames.filter(frame => {
    frame.shot.show == show and part.has(frame.number) and not frame.failures.is_empty()
  })

  expect replies.2 == listing(failed.sorted_by(frame => frame.number).map(frame => {
    "{frame.number} {frame.shot.name.name} {frame.failures.map(each => each.name).join(",")}"
  }))

  expect replies.3 == @eta_reply(show, part, ready.size)
}

fn Model.eta_reply(self, show: ShowName, part: [Int], ready: Int) -> Text {
  all_live = @frames.filter(frame => {
    not frame.is_ready() and frame.failures.size < 5 and @level_of(frame) != 0
  })

  live = all_live.filter(frame => frame.shot.show == show and part.has(frame.number))
  work = all_live
    .filter(frame => {
      live.any(own => (@level_of(frame), frame.spacing()) >= (@level_of(own), own.spacing()))
    })
    .sum(frame => frame.missing().size)

  ages = @confirmed.map(time => (@farm.now - time).seconds()).filter(age => age < 1_800)
  seconds: Text = if work == 0 {
    "0"
  } else if ages.size < 10 {
    "unknown"
  } else {
    "{(work * ages[0] + ages.size - 1) / ages.size}"
  }

  "OK {live.size} {part.size - ready - live.size} {work} {seconds}"
}

fn Model.frame_reply(self, show: ShowName, number: Int) -> Text {
  length = @shows.get(show)?.length else return "ERR missing"
  if number >= length { return "ERR outside" }
  frame = @frames.first_where(frame => frame.shot.show == show and frame.number == number)
    else return "ERR missing"
  stage = if frame.failures.size == 5 {
    "aside"
  } else if frame.holder is none {
    if @level_of(frame) == 0 { "paused" } else { "waiting" }
  } else {
    "rendering"
  }

  progress = if frame.is_ready() { "ready" } else { "{stage} {frame.missing().join(",")}" }
  "OK {frame.shot.name.name} {frame.revision} {progress}"
}

fn Model.shots_reply(self, show: ShowName) -> Text {
  if not @shows.has(show) { return "ERR missing" }
  listing(@shots.filter(shot => shot.show == show).sorted_by(shot => shot.first).map(shot => {
    ready = @frames.count(frame => frame.shot == shot and frame.is_ready())
    "{shot.name.name} {shot.first} {shot.last} {shot.scene.name} {ready}"
  }))
}

fn Model.priorities_reply(self, name: ShowName) -> Text {
  levels = @shows.get(name)?.levels else return "ERR missing"
  unusual = up_to(levels.size).filter(number => levels[number] != 5)
  firsts = unusual.filter(number => levels.get(number - 1) != levels[number])
  lasts = unusual.filter(number => levels.get(number + 1) != levels[number])
  listing(up_to(firsts.size).map(i => "{firsts[i]} {lasts[i]} {levels[firsts[i]]}"))
}

fn Model.runs_reply(self) -> Text {
  listing(Machine.all.filter_map(machine => {
    run = try @run_of(machine)
    left = @unfinished(machine).size
    "{machine.name} {run.id} {run.shot.show.name} {run.shot.name.name} {left}"
  }))
}

fn Model.check_reports(edit self) {
  expect @farm.artist("RUNS") == @runs_reply()
  expect @farm.artist("SHOWS") == listing(ShowName.all.filter_map(name => {
    show = try @shows.get(name)
    "{name.name} {show.length} {show.view_count}"
  }))

  for show in ShowName.all {
    length = @shows.get(show)?.length else 0
    expect @farm.artist("SHOTS {show.name}") == @shots_reply(show)
    expect @farm.artist("PRIORITIES {show.name}") == @priorities_reply(show)
    for number in 0..=length {
      expect @farm.artist("FRAME {show.name} {number}") == @frame_reply(show, number)
    }

    @check_part(show, up_to(length), 1, "")
  }
}

// ## Steps

fn Model.wait(edit self, time: Duration) {
  @farm.now += time
  @idle.clear()
}

fn Model.take_step(edit self, step: Step) {
  match step {
    :next(machine, loaded) => @next(machine, loaded)
    :confirm(machine, pick, view_pick) => {
      order = @orders.get(machine) else return
      number = order.numbers[pick % order.numbers.size]
      @confirm(machine, order, number, view_pick % order.view_count)
    }
    :finish(machine) => {
      order = @orders.get(machine) else return
      for number in order.numbers {
        for view in 0..order.view_count { @confirm(machine, order, number, view) }
      }
    }
    :pose_as(machine, owner) => {
      order = @orders.get(owner) else return
      @confirm(machine, order, order.numbers[0], 0)
    }
    :fail_frame(machine, pick) => {
      order = @orders.get(machine) else return
      @fail_frame(machine, order, order.numbers[pick % order.numbers.size])
    }
    :fail_any(machine, owner, number) => {
      order = @orders.get(owner) else return
      @fail_frame(machine, order, number)
    }
    :fail_next(machine, loaded) => {
      @next(machine, loaded)
      @take_step(:fail_frame(machine, 0))
    }
    :crash(machine, loaded) => {
      for _ in 0..2 { @next(machine, loaded) }
    }
    :beat(machine) => @beat(machine)
    :leave(machine) => {
      expect @farm.send(machine.name, "LEAVE") == "OK"
      if not @unfinished(machine).is_empty() { @rests[machine] = @farm.now + 60s }
      @release(machine)
      @idle.swap_remove(machine)
    }
    :recall(machine) => {
      expect @farm.artist("RECALL {machine.name}")
        == if @run_of(machine) is none { "ERR missing" } else { "OK" }
      @give_up(machine)
    }
    :recall_run(machine, runs_ago) => {
      id = "{max(Int(@farm.state.next_run) - 1 - runs_ago, 0)}"
      is_current = @run_of(machine)?.id == id
      expect @farm.artist("RECALL {machine.name} {id}")
        == if is_current { "OK" } else { "ERR gone" }
      if is_current { @give_up(machine) }
    }
    :keep_crashing(machine, loaded) => {
      for _ in 0..4 { @next(machine, loaded) }
    }
    :keep_failing(machine, loaded) => {
      for _ in 0..5 { @take_step(:fail_next(machine, loaded)) }
    }
    :all_crash(loaded) => {
      for machine in Machine.all { @take_step(:keep_crashing(machine, loaded)) }
    }
    :add_show(name, last, view_count) => @add_show(name, ModelShow { length: last + 1, view_count })
    :add_shot(show, name, one, other, scene, revision) => {
      (first, last) = (min(one, other), max(one, other))
      @add_shot(ModelShot { show, name, first, last, scene }, @era.offset + revision)
    }
    :fill_gap(pick, size, scene, revision) => @fill_gap(pick, size, scene, @era.offset + revision)
    :drop_shot(show, name) => @drop_shot(show, name)
    :drop_show(show) => @drop_show(show)
    :retry(show, name) => @retry(show, name)
    :set_level(show, level, one, other) => {
      (first, last) = (min(one, other), max(one, other))
      @set_level(show, level, up_to(last + 1)[first..], "{first} {last}")
    }
    :set_show_level(show, level) =>
      @set_level(show, level, up_to(@shows.get(show)?.length else 0), "")
    :clear_show(show) => {
      for name in ShotName.all { @drop_shot(show, name) }
      @drop_show(show)
    }
    :revise(show, name, one, other, revision) =>
      @revise(show, name, min(one, other), max(one, other), @era.offset + revision)
    :revise_inside(pick, one, other) => {
      if @shots.is_empty() { return }
      shot = @shots[pick % @shots.size]
      ends = [one, other].map(end => shot.first + end % (shot.last - shot.first + 1)).sorted()
      newest = @frames.map(frame => frame.revision).max() else panic("a shot has frames")
      @revise(shot.show, shot.name, ends[0], ends[1], newest + 1)
    }
    :report(show, one, other, shortest) => {
      (first, last) = (min(one, other), max(one, other))
      @check_part(show, up_to(last + 1)[first..], shortest, "{first} {last}")
    }
    :wait(seconds) => @wait(Duration.from_seconds(seconds))
    :wait_five_minutes => @wait(5m)
    :wait_most_of_half_an_hour => @wait(28m)
    :restart => {
      @farm.state.tallies.clear()
      @setbacks.clear()
      @farm.state.machines.clear()
      @farm.state.views_by_second.clear()
      @idle.clear()
      @rests.clear()
      @timings.clear()
      @confirmed.clear()
      for _, edit order in @orders { order.timed_from = none }
    }
  }
}

// The shows share frame numbers, a scene and a shot's name, and the second has gaps.
fn model_with_two_shows(era: Era) -> Model {
  var model = Model { era }
  model.add_show(:orion, ModelShow { length: 12, view_count: 2 })
  model.add_show(:orion2, ModelShow { length: 8, view_count: 3 })
  model.add_shot(
    ModelShot { show: :orion, name: :a, first: 0, last: 4, scene: :sky },
    era.offset + 1,
  )
  model.add_shot(
    ModelShot { show: :orion2, name: :a, first: 2, last: 5, scene: :sea },
    era.offset + 2,
  )
  model.add_shot(
    ModelShot { show: :orion, name: :b, first: 5, last: 11, scene: :sea },
    era.offset + 1,
  )
  model
}

type HeadStart = Int where 0 <= it <= 12  // Runs grow longer once the first few are done.
type Steps = List<Step> where it.size <= 60

// It also checks that each machine can finish all that it may be given, and that together they
// leave only what's set aside, once the paused frames have been given a level.
fn check_against_model(head_start: HeadStart, steps: [Step], era: Era = :small) {
  var model = model_with_two_shows(era)
  for _ in 0..head_start {
    model.next(:m0, :sea)
    model.take_step(:finish(:m0))
  }

  for step in steps {
    model.take_step(step)
    model.check_reports()
  }

  for machine in Machine.all { model.take_step(:leave(machine)) }
  model.wait(60s)
  for frame in model.frames.filter(frame => model.level_of(frame) == 0) {
    model.take_step(:set_level(frame.shot.show, :low, frame.number, frame.number))
  }

  for machine in Machine.all {
    for _ in model.unfinished(none) {
      model.next(machine, :sky)
      model.take_step(:finish(machine))
    }

    expect model.frames.all(frame => frame.is_ready() or not frame.may_go_to(machine))
  }

  expect model.frames.all(frame => frame.is_ready() or frame.failures.size == 5)
  model.check_reports()
}

test "the queue agrees with the model" (head_start: HeadStart, steps: Steps) {
  check_against_model(head_start, steps)
}

test "the queue agrees with the model at revisions of any size" (
  era: Era,
  head_start: HeadStart,
  steps: Steps,
) {
  check_against_model(head_start, steps, era)
}

// Drops soon empty the queue, so this test leaves them out, to reach the later passes.
test "the queue agrees with the model when nothing is dropped" (
  head_start: HeadStart,
  steps: Steps,
) {
  check_against_model(
    head_start,
    steps.filter(step => step is not :drop_shot(_, _) | :clear_show(_)),
  )
}

type Troubles = List<(Machine, Bool)> where it.size <= 12

fn trouble_steps(troubles: Troubles) -> List<Step> {
  troubles.map(((machine, says_so)) => {
    if says_so { Step.fail_next(machine, :sky) } else { Step.crash(machine, :sky) }
  })
}

// Steps of every kind seldom meet on one frame, so here the machines only crash and send FAIL.
test "the queue agrees with the model on any mix of crashes and FAILs" (troubles: Troubles) {
  check_against_model(0, trouble_steps(troubles))
}

// Few steps reach ten failures in one shot, so here m0 and m1 begin with about that many.
test "the queue agrees with the model when shots are put off" (extra: Troubles, steps: Steps) {
  var start: List<Step> = [
    :drop_shot(:orion, :a),
    :drop_shot(:orion, :b),
    :add_shot(:orion, :a, 0, 11, :sky, 1),
    :keep_failing(:m0, :sky),
    :keep_failing(:m1, :sky),
  ]

  check_against_model(0, start + trouble_steps(extra) + steps)
}

type Rounds = List<(Seconds, Step, Seconds)> where it.size <= 10

// Steps that are drawn one at a time seldom finish a run, so here each comes in the middle of one.
test "a run's size fits its machine's speed, whatever happened during the last one" (
  head_start: HeadStart,
  rounds: Rounds,
) {
  var steps = List<Step>()
  for (before, step, after) in rounds {
    steps.extend([:next(:m0, :sea), :wait(before), step, :wait(after), :finish(:m0)])
  }

  check_against_model(head_start, steps)
}
