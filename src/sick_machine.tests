// Runs a farm for a night in which one machine can't render anything, and sends LEAVE each time.
import ./farm as farms { Farm, farm_after }

type Length = Int where 1 <= it <= 8
type HealthyCount = Int where 1 <= it <= 3
type Seconds = Int where 1 <= it <= 100

// It asks again as soon as it has left, and may not even wait when it's told to.
data SickMachine { seconds_to_fail: Seconds, names_its_scene: Bool, ignores_waits: Bool }

// Gives back any run and asks for another. Returns how many seconds it then stays quiet for.
fn SickMachine.call(self, edit farm: Farm) -> Int {
  expect farm.send("sick", "LEAVE") == "OK"
  reply = farm.send("sick", if @names_its_scene { "NEXT sky" } else { "NEXT" })
  if reply.starts_with("RUN") { return @seconds_to_fail }
  if @ignores_waits { 1 } else { 5 }
}

test "however a sick machine calls, the healthy ones finish the show, and no frame is blamed" (
  sick: SickMachine,
  healthy_count: HealthyCount,
  length: Length,
) {
  var farm = farm_after(["SHOW orion {length} 1", "SHOT orion a 0 {length - 1} sky 1"])
  var next_call = 0
  for second in 0..300 {
    if second == next_call { next_call += sick.call(edit farm) }
    if second % 5 < healthy_count { _ = farm.render("m{second % 5}", 0s) }
    if farm.artist("PREVIEW orion") == "OK 1" { break }
    farm.now += 1s
  }

  expect farm.artist("PREVIEW orion") == "OK 1"
  expect farm.artist("FAILED orion") == "OK 0"
}
