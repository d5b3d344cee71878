// Works out what can be watched in a part of a show. `ready` says, by frame number, whether each
// frame is ready.
must not panic

import ./passes { Pass, last_pass, spacing_of }
import ./terms { Span }

// A preview plays the frames whose numbers are multiples of its spacing. It has to have one.
spec fn is_complete(ready: [Bool], part: Span, spacing: Int) -> Bool {
  (any number in part.first..=part.last { number % spacing == 0 })
    and every number in part.first..=part.last {
      number % spacing != 0 or ready.get(number) == true
    }
}

// Returns the finest pass whose preview is complete.
pub fn finest_preview(ready: [Bool], part: Span) -> Pass? {
  require part.last < ready.size

  // The preview is complete, and no finer one is.
  claim if result is some(pass) { is_complete(ready, part, spacing_of(pass)) }
  claim every pass in (result else -1) + 1..=last_pass {
    not is_complete(ready, part, spacing_of(pass))
  }

  for pass in reverse 0..last_pass + 1 {
    if has_preview(ready, part, spacing_of(pass)) { return pass }
  }

  none
}

fn has_preview(ready: [Bool], part: Span, spacing: Int) -> Bool {
  require part.last < ready.size and spacing >= 1
  claim result == is_complete(ready, part, spacing)

  var has_frame = false
  for number in part.first..part.last + 1 {
    if number % spacing != 0 { continue }
    if not ready[number] { return false }
    has_frame = true
  }

  has_frame
}

// Returns each unbroken stretch of ready frames, in order.
pub fn stretches(ready: [Bool], part: Span) -> List<Span> {
  require part.last < ready.size

  // A stretch has only ready frames, and can't be made longer at either end.
  claim every stretch in result { is_whole_stretch(ready, part, stretch) }

  // No ready frame is left out, and none is listed twice.
  claim every number in part.first..=part.last {
    not ready[number] or any stretch in result { stretch.has(number) }
  }

  claim every i in 0..result.size {
    every j in 0..i { result[j].last < result[i].first }
  }

  var found = List<Span>(), first: Int = part.first
  for number in part.first..part.last + 1 {
    invariant part.first <= first <= number
    invariant every stretch in found { stretch.last < number }

    // The frames from `first` on are the stretch that's still growing, or the one that just ended.
    invariant every done in first..number { ready[done] }
    invariant every done in part.first..number {
      not ready[done]
        or (done >= first and number <= part.last and ready[number])
        or any stretch in found { stretch.has(done) }
    }

    if not ready[number] {
      first = number + 1
    } else if number == part.last or not ready[number + 1] {
      found.push(Span { first, last: number })
    }
  }

  found
}

spec fn is_whole_stretch(ready: [Bool], part: Span, stretch: Span) -> Bool {
  part.first <= stretch.first
    and stretch.last <= part.last
    and (every number in stretch.first..=stretch.last { ready.get(number) == true })
    and (stretch.first == part.first or ready.get(stretch.first - 1) == false)
    and (stretch.last == part.last or ready.get(stretch.last + 1) == false)
}
