// Ordinary ten-pin scoring.

pub type Pins = Int where 0 <= it <= 10
pub type Score = Int where 0 <= it <= 300

// The pins that each ball knocked down. A strike is [10], and the tenth frame has its bonus balls.
pub type Frame = List<Pins>

pub type Game { pub readonly frames: List<Frame> }
  claim can_be_bowled(@frames)

// An impossible frame is given by its number, from 1.
pub type Mistake = not_ten_frames | impossible_frame(Int)

pub fn Game.new(frames: [Frame]) -> Game {
  claim succeeds == can_be_bowled(frames)
  claim if succeeds { result.frames == frames }
  claim never panics

  if frames.size != 10 { fail Mistake.not_ten_frames }
  for at, frame in frames {
    is_possible = if at == 9 { is_tenth_frame(frame) } else { is_early_frame(frame) }
    if not is_possible { fail Mistake.impossible_frame(at + 1) }
  }

  Game { frames }
}

fn is_early_frame(frame: [Pins]) -> Bool {
  match frame {
    [first] => first == 10
    [first, second] => first < 10 and first + second <= 10
    else => false
  }
}

fn is_tenth_frame(frame: [Pins]) -> Bool {
  match frame {
    [first, second] => first + second < 10
    [10, second, third] => second == 10 or second + third <= 10
    [first, second, _] => first + second == 10
    else => false
  }
}

pub fn Game.score(self) -> Score {
  claim result == score_from(@frames, 0)
  claim never panics

  var total = 0
  for at in 0..10 { total += @frame_score(at) }

  total
}

fn Game.frame_score(self, at: Int) -> Int {
  require 0 <= at < 10
  claim result == value_of_frame(balls_from(@frames, at))
  claim 0 <= result <= 30

  frame = @frames[at]
  if at == 9 { return frame[0] + frame[1] + (frame.get(2) else 0) }

  next = @frames[at + 1]
  match frame {
    [first, second] => first + second + if first + second == 10 { next[0] } else { 0 }
    else => 10 + next[0] + (next.get(1) else @frames[at + 2][0])
  }
}

// ## The rule book
// The claims above compare the code with these, which go ball by ball, as the rules are worded.

pub spec fn can_be_bowled(frames: [Frame]) -> Bool {
  frames.size == 10 and every at in 0..10 { follows_rules(frames[at], at == 9) }
}

// A frame is two balls, or one if that's a strike. In the tenth, a strike or a spare makes it
// three. No ball knocks down more pins than are standing, and a cleared rack is set up again.
spec fn follows_rules(balls: [Pins], is_tenth: Bool) -> Bool {
  if balls.size == 0 { return false }
  is_strike = balls[0] == 10
  is_spare = balls.size > 1 and balls[0] + balls[1] == 10
  due = if is_tenth and (is_strike or is_spare) { 3 } else if is_strike { 1 } else { 2 }
  if balls.size != due { return false }

  (due < 2 or balls[1] <= standing_after(10, balls[0]))
    and (due < 3 or balls[2] <= standing_after(standing_after(10, balls[0]), balls[1]))
}

spec fn standing_after(standing: Int, down: Int) -> Int {
  if down == standing { 10 } else { standing - down }
}

spec fn balls_from(frames: [Frame], at: Int) -> [Pins] {
  if 0 <= at < frames.size { frames[at] + balls_from(frames, at + 1) } else { [] }
}

// `balls` begins with the frame's own. A strike is worth ten and the next two balls, a spare ten
// and the next one, and any other frame its pins.
spec fn value_of_frame(balls: [Pins]) -> Int {
  (first, second, third) = (balls.get(0) else 0, balls.get(1) else 0, balls.get(2) else 0)
  if first == 10 { return 10 + second + third }
  if first + second == 10 { 10 + third } else { first + second }
}

pub spec fn score_from(frames: [Frame], at: Int) -> Int {
  if not (0 <= at < frames.size) { return 0 }
  value_of_frame(balls_from(frames, at)) + score_from(frames, at + 1)
}
