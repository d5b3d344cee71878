// A show is rendered in passes, from coarse to fine. Pass 0 is frame 0, and each later pass fills
// in the frames halfway between those of the passes before it. So the last is the odd frames, and
// once a pass is done, so is every frame whose number is a multiple of its spacing.
must not panic

import ./terms { FrameNumber, Level, top_level }

pub const last_pass = 20

// The first pass's spacing is longer than any show.
claim 1 << last_pass >= terms.max_show_length

pub type Pass = Int where 0 <= it <= last_pass

pub fn spacing_of(pass: Pass) -> Int { 1 << (last_pass - pass) }

pub fn pass_of(number: FrameNumber) -> Pass {
  // A frame is in the first pass whose spacing it fits.
  claim every pass in 0..=last_pass { (result <= pass) == (number % spacing_of(pass) == 0) }

  if number == 0 { 0 } else { last_pass - number.trailing_zeros() }
}

// Frames take turns by level, highest first, and then by pass. A lower Turn comes first.
pub type Turn = Int where 0 <= it < (top_level + 1) * (last_pass + 1)

pub fn turn_of(level: Level, number: FrameNumber) -> Turn {
  (top_level - level) * (last_pass + 1) + pass_of(number)
}

// Returns the last turn that has the same level as this one.
pub fn last_turn_of_level(turn: Turn) -> Turn { turn - turn % (last_pass + 1) + last_pass }

test pass_of {
  0       => 0
  524_288 => 1
  12      => 18
  6       => 19
  999_999 => 20
}
