// The level of each of a show's frame numbers, whether or not a shot has them.
must not panic

import server/store
import ./terms { FrameNumber, Level, Span, usual_level }

pub data Range { span: Span, level: Level }

// It lists each longest unbroken range of one level other than the usual one, in frame order.
pub type Levels { pub readonly ranges: List<Range> = [] }
  claim every range in @ranges { range.level != 5 }
  claim every i in 1..@ranges.size { may_follow(@ranges[i - 1], @ranges[i]) }

pub Levels is store.Row, Equal

// Two ranges may only touch if their levels differ.
spec fn may_follow(earlier: Range, later: Range) -> Bool {
  earlier.span.last < later.span.first
    and (earlier.level != later.level or earlier.span.last + 1 < later.span.first)
}

pub fn Levels.new() -> Levels { Levels {} }

pub fn Levels.at(self, number: FrameNumber) -> Level {
  next = @ranges.partition_point(range => range.span.last < number)
  if @ranges.get(next) is some(range) and range.span.has(number) { return range.level }
  usual_level
}

pub fn Levels.with_level(self, part: Span, level: Level) -> Levels {
  // The part has that level, and no level outside it changes.
  claim every number: FrameNumber {
    result.at(number) == if part.has(number) { level } else { @at(number) }
  }

  var levels = Levels()
  for range in @ranges {
    if range.span.first < part.first {
      levels.add(range.span.first, min(range.span.last, part.first - 1), range.level)
    }
  }

  levels.add(part.first, part.last, level)
  for range in @ranges {
    if range.span.last > part.last {
      levels.add(max(range.span.first, part.last + 1), range.span.last, range.level)
    }
  }

  levels
}

// Gives a level to some frames that come after all the ranges so far.
fn Levels.add(edit self, first: FrameNumber, last: FrameNumber, level: Level) {
  require first <= last and (@ranges.last() is not some(latest) or latest.span.last < first)

  if level == usual_level { return }
  if @ranges.last() is some(latest) and latest.level == level and latest.span.last + 1 == first {
    @ranges[@ranges.size - 1] = Range { span: Span { first: latest.span.first, last }, level }
  } else {
    @ranges.push(Range { span: Span { first, last }, level })
  }
}
