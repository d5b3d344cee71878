// What a report has to say, in terms of the saved rows. Only claims use this.
part of queries

// Whether one of that show's shots has the frame, with every view confirmed.
spec fn is_ready(state: State, show: Name, number: FrameNumber) -> Bool {
  any id: ShotId {
    state.shots.row(id)?.show == show and has_ready_frame(state, id, number)
  }
}

spec fn has_ready_frame(state: State, shot: ShotId, number: Int) -> Bool {
  0 <= number < terms.max_show_length
    and state.frames.row((shot, number)) is some(frame)
    and frame.is_ready()
}

spec fn is_complete(state: State, show: Name, part: Span, spacing: Int) -> Bool {
  (any number in part.first..=part.last { number % spacing == 0 })
    and every number in part.first..=part.last {
      number % spacing != 0 or is_ready(state, show, number)
    }
}

spec fn is_finest_preview(state: State, show: Name, part: Span, finest: Pass?) -> Bool {
  (finest is not some(pass) or is_complete(state, show, part, passes.spacing_of(pass)))
    and every finer in (finest else -1) + 1..=passes.last_pass {
      not is_complete(state, show, part, passes.spacing_of(finer))
    }
}

spec fn are_stretches(state: State, show: Name, part: Span, shortest: Int, listed: [Span]) -> Bool {
  // Each is whole and long enough, and they're in order.
  (every stretch in listed {
    is_stretch(state, show, part, stretch) and stretch.length() >= shortest
  })
    and (every i in 1..listed.size { listed[i - 1].last < listed[i].first })
    // None is left out, except after the last of a full list.
    and listed.size <= 1_000
    and every stretch: Span {
      if is_stretch(state, show, part, stretch) and stretch.length() >= shortest {
        listed.has(stretch) or (listed.size == 1_000 and listed[999].last < stretch.first)
      }
    }
}

// Whether the frames are all ready, and the stretch can't be made longer within the part.
spec fn is_stretch(state: State, show: Name, part: Span, stretch: Span) -> Bool {
  part.first <= stretch.first
    and stretch.last <= part.last
    and (every number in stretch.first..=stretch.last { is_ready(state, show, number) })
    and (stretch.first == part.first or not is_ready(state, show, stretch.first - 1))
    and (stretch.last == part.last or not is_ready(state, show, stretch.last + 1))
}

spec fn are_failed_frames(state: State, show: Name, part: Span, listed: [FailedFrame]) -> Bool {
  (every each in listed { is_failed_frame(state, show, part, each) })
    and listed.size <= 1_000
    and every key: FrameKey {
      not has_failed(state, show, part, key) or accounts_for(listed, key)
    }
}

// Whether the frame belongs in the list, and has its own shot's name and its own failures.
spec fn is_failed_frame(state: State, show: Name, part: Span, each: FailedFrame) -> Bool {
  has_failed(state, show, part, each.key)
    and state.shots.row(each.key.0)?.name == each.shot
    and state.frames.row(each.key)?.failures == each.machines
}

// Whether the frame is listed, or else comes after a full list.
spec fn accounts_for(listed: [FailedFrame], key: FrameKey) -> Bool {
  (any each in listed { each.key == key })
    or (listed.size == 1_000 and every each in listed { each.key.1 < key.1 })
}

// Whether the frame is in that part of the show, and has a failure.
spec fn has_failed(state: State, show: Name, part: Span, key: FrameKey) -> Bool {
  state.shots.row(key.0)?.show == show and part.has(key.1) and state.has_failure(key)
}

// Whether these are just the show's shots, each with its number of ready frames.
spec fn is_progress(state: State, show: Name, listed: [Progress]) -> Bool {
  (every each in listed {
    state.shots.row(each.id) == each.shot
      and each.shot.show == show
      and each.ready == ready_between(state, each.id, each.shot.span.first, each.shot.span.last + 1)
  })
    and every id: ShotId {
      state.shots.row(id)?.show != show or any each in listed { each.id == id }
    }
}

spec fn ready_between(state: State, shot: ShotId, first: Int, end: Int) -> Int {
  range_list(first, end).count(number => has_ready_frame(state, shot, number))
}
