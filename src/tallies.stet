// Keeps a tally of each machine's failures in each shot, so that it can put off a shot that it
// keeps failing.
part of state

const failures_to_put_off = 10
const put_off_time = 30m

pub data Tally { failures: Size, latest: MonotonicTime }

// Whether, for this machine, the shot's frames go after all the others of their level.
pub fn State.puts_off(self, machine: Str, shot: ShotId, now: MonotonicTime) -> Bool {
  claim result == @is_put_off(machine, shot, now)

  @tallies.get((shot, machine)) is some(tally)
    and tally.failures >= failures_to_put_off
    and now - tally.latest < put_off_time
}

pub fn State.add_to_tally(edit self, machine: Str, shot: ShotId, added: Size, now: MonotonicTime) {
  earlier = @tallies.get((shot, machine))?.failures else 0
  @tallies.put((shot, machine), Tally { failures: earlier + added, latest: now })
}

pub fn State.clear_tallies(edit self, shot: ShotId) { _ = @tallies.remove_range(:under(shot)) }
