// A disk that keeps changes waiting while the rest of the server runs. A scene has no other way to
// make a backlog, since work takes no time there, and its own slow disk freezes the whole server.
import system
import tasks

pub shared port Stall = StallEnd { begin, time_left }

pub data StallEnd { time: MonotonicTime = MonotonicTime.distant_past() }

fn StallEnd.begin(edit self, length: Duration) { @time = Clock.monotonic() + length }

fn StallEnd.time_left(self) -> Duration { max(@time - Clock.monotonic(), 0s) }

pub data StallingDisk {}

pub StallingDisk is Disk {
  forward open, open_like, open_to_change, open_above, save_target, draft, draft_in_turn, draft_like
  forward create_to_replace, publish, copy_range, read_at, read_at_yielding, write_at, sync, resize
  forward reserve, truncate_and_reopen, size, stat_file, lock, is_locked, sync_parent, unlink
  forward keep_open, free_space, close, real_path

  fn sync_yielding(self, file: system.OpenFile, whole: Bool) -> Disk.sync_yielding {
    left = Stall.time_left()
    if left > 0s { _ = tasks.uncanceled(forever, () => tasks.sleep(left)) }
    Disk.sync_yielding(file, whole)
  }
}
