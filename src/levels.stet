// The level of each of a show's frame numbers, whether or not a shot has them.
must not panic

import server/store
import ./terms { FrameNumber, Level, Span, usual_level }

pub data Range { span: Span, level: Level }

// It lists each longest unbroken range of one level other than the usual one, in frame order.
pub type Levels { pub readonly ranges: List<Range> = [] }
  claim every range in @ranges { range.level != 5 }
  claim every i in 1..@ranges.size { may_follow(@ranges[i - 1], @ranges[i]) }

pub Levels is store.Row, Equal

// Two ranges may only touch if their levels differ.
spec fn may_follow(earlier: Range, later: Range) -> Bool {
  earlier.span.last < later.span.first
    and (earlier.level != later.level or earlier.span.last + 1 < later.span.first)
}

proof fn ranges_are_in_order(levels: Levels) {
  claim every i in 0..levels.ranges.size {
    every j in 0..i { may_follow(levels.ranges[j], levels.ranges[i]) }
  }
}

pub fn Levels.new() -> Levels { Levels {} }

// The level of a frame number is that of the range that has it, or else 5.
pub spec fn Levels.level_of(self, number: Int) -> Level {
  opaque

  claim every range in @ranges { not range.span.has(number) or result == range.level }
  claim result == 5 or any range in @ranges { range.span.has(number) }

  proof ranges_are_in_order(self)

  @ranges.first_where(range => range.span.has(number))?.level else 5
}

pub proof fn no_range_could_be_longer(levels: Levels) {
  claim every range in levels.ranges {
    levels.level_of(range.span.first - 1) != range.level
      and levels.level_of(range.span.last + 1) != range.level
  }

  ranges_are_in_order(levels)
}

pub fn Levels.at(self, number: FrameNumber) -> Level {
  claim result == @level_of(number)

  proof ranges_are_in_order(self)  // That is why a binary search works.
  next = @ranges.partition_point(range => range.span.last < number)
  if @ranges.get(next) is some(range) and range.span.has(number) { return range.level }
  usual_level
}

pub fn Levels.with_level(self, part: Span, level: Level) -> Levels {
  // The part has that level, and no level outside it changes.
  claim every number: FrameNumber {
    result.level_of(number) == if part.has(number) { level } else { @level_of(number) }
  }

  proof ranges_are_in_order(self)
  var levels = Levels()
  for i, range in @ranges {
    spec done = min(@end_of(i), part.first)

    invariant levels.ends_before(done)
    invariant every number: FrameNumber {
      levels.level_of(number) == if number < done { @level_of(number) } else { 5 }
    }

    if range.span.first < part.first {
      levels.add(range.span.first, min(range.span.last, part.first - 1), range.level)
    }
  }

  levels.add(part.first, part.last, level)
  for i, range in @ranges {
    spec done = max(@end_of(i), part.last + 1)

    invariant levels.ends_before(done)
    invariant every number: FrameNumber {
      levels.level_of(number)
        == if part.has(number) { level } else if number < done { @level_of(number) } else { 5 }
    }

    if range.span.last > part.last {
      levels.add(max(range.span.first, part.last + 1), range.span.last, range.level)
    }
  }

  levels
}

// The number that follows the first few ranges.
spec fn Levels.end_of(self, count: Int) -> Int {
  if @ranges.get(count - 1) is some(range) { range.span.last + 1 } else { 0 }
}

spec fn Levels.ends_before(self, number: Int) -> Bool {
  every range in @ranges { range.span.last < number }
}

// Gives a level to some frames that come after all the ranges so far.
fn Levels.add(edit self, first: FrameNumber, last: FrameNumber, level: Level) {
  proved require first <= last and @ends_before(first)
  claim @ends_before(last + 1)
  claim every number: FrameNumber {
    @level_of(number) == if first <= number <= last { level } else { (old self).level_of(number) }
  }

  if level == usual_level { return }
  if @ranges.last() is some(latest) and latest.level == level and latest.span.last + 1 == first {
    @ranges[@ranges.size - 1] = Range { span: Span { first: latest.span.first, last }, level }
  } else {
    @ranges.push(Range { span: Span { first, last }, level })
  }
}
