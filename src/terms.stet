// The names and numbers that requests carry. Each one's range is part of its type, so it's checked
// once, where it's read. SPEC.md gives no limits, so these are generous choices.

pub const max_show_length = 1_000_000  // That's over four hours at 60 frames a second.
pub const max_views = 32

pub type ShowLength = Int where 1 <= it <= max_show_length
pub type ViewCount = Int where 1 <= it <= max_views

// Frames and views count from 0.
pub type FrameNumber = Int where 0 <= it < max_show_length
pub type View = Int where 0 <= it < max_views

// An artist's version number for a scene. A higher one is newer.
pub type Revision = Int where it >= 1

// Frames of a higher level go out first, and those at level 0 are paused.
pub type Level = Int where 0 <= it <= top_level

pub const top_level = 9
pub const usual_level = 5

// Shots are numbered from 1, in the order in which they were submitted.
pub type ShotId = distinct Int

pub type RunId = distinct Int

// A range of frames, which includes both ends.
pub data Span { first: FrameNumber, last: FrameNumber } where first <= last

pub fn Span.length(self) -> Size { @last - @first + 1 }
pub fn Span.has(self, number: Int) -> Bool { @first <= number <= @last }

pub fn Span.overlap(self, other: Span) -> Span? {
  (first, last) = (max(@first, other.first), min(@last, other.last))
  if first <= last { Span { first, last } } else { none }
}

// The name of a show, a shot or a scene. It has no slash and can't begin with a dot or a hyphen, so
// a machine can safely use it in a path or a command.
pub type Name = Text where is_name(it)

fn is_name(text: Str) -> Bool {
  1 <= text.size <= 64
    and text[0] is not '.' | '-'
    and text.bytes.all(c => c is 'a'..='z' | 'A'..='Z' | '0'..='9' | '_' | '-' | '.')
}
