// Chance that doesn't depend on the order in which it's asked for. A roll is a hash of the seed and
// of what it's about, so two policies on one seed meet the same jobs, people and luck.

pub type Purpose =
  | signup
  | name
  | skills
  | capacity
  | talent
  | keenness
  | attention
  | tolerance
  | patience
  | arrival
  | brief
  | pickiness
  | pitch
  | duration
  | review
  | reading
  | answer

pub data Dice { seed: Int }

// A number that's at least 0 and less than 1.
pub fn Dice.roll(self, purpose: Purpose, a: Int, b: Int = 0, c: Int = 0) -> F64 {
  F64(mix(mix(mix(mix(mix(0, @seed), Int(purpose)), a), b), c)) / 4_294_967_296.0
}

pub fn Dice.between(self, low: F64, high: F64, purpose: Purpose, a: Int, b: Int = 0) -> F64 {
  low + (high - low) * @roll(purpose, a, b)
}

// A whole number from 0 to `count - 1`.
pub fn Dice.below(self, count: Int, purpose: Purpose, a: Int, b: Int = 0) -> Int {
  (@roll(purpose, a, b) * F64(count)).floor().to_int_clamped(0, count - 1)
}

// This is MurmurHash3's finalizer, applied to the hash so far and one more number.
fn mix(hash: u32, number: Int) -> u32 {
  var bits = (hash ^ u32.wrap(number)) +% 0x9e37_79b9
  bits = (bits ^ (bits >> 16)) *% 0x85eb_ca6b
  bits = (bits ^ (bits >> 13)) *% 0xc2b2_ae35
  bits ^ (bits >> 16)
}

test "rolls are spread evenly, and those for different purposes are unrelated" {
  dice = Dice { seed: 1 }
  var cells = List.filled(16, 0)
  for n in -4000..4000 {
    cells[4 * dice.below(4, :talent, n) + dice.below(4, :keenness, n)] += 1
  }

  expect cells.all(count => 430 < count < 570)
}
