// Repeatable luck. Each cell gets dice of its own each day, so the same fences always give the same
// year, and moving a fence doesn't reshuffle the rest of the desert. The standard generator's
// 64-bit arithmetic would be too slow in a browser for the millions of rolls that a year takes.

pub type Percent = Int where 0 <= it <= 100

pub type Dice { state: u32 }

pub fn Dice.new(seed: u32, stream: Int) -> Dice {
  Dice { state: scramble(seed +% scramble(u32.wrap(stream))) }
}

pub fn Dice.next(edit self) -> u32 {
  @state = @state +% 0x9e37_79b9
  scramble(@state)
}

// Returns a number from 0 to 99.
pub fn Dice.roll(edit self) -> Percent { Int(@next() >> 8) % 100 }

pub fn Dice.chance(edit self, percent: Percent) -> Bool { @roll() < percent }

// Returns a number that's at least 0 and less than 1.
pub fn Dice.fraction(edit self) -> F64 { F64(@next()) / 4_294_967_296.0 }

// This is Chris Wellons's "lowbias32" hash.
fn scramble(bits: u32) -> u32 {
  first = (bits ^ (bits >> 16)) *% 0x7feb_352d
  second = (first ^ (first >> 15)) *% 0x846c_a68b
  second ^ (second >> 16)
}

test "a chance comes up about as often as it says, across neighboring streams" {
  var hits = 0
  for stream in 0..10_000 {
    var dice = Dice(7, stream)
    if dice.chance(30) { hits += 1 }
  }

  expect 2850 < hits < 3150
}
