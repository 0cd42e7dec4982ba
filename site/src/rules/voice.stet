// The tube model, which turns an airway into a pitch and a set of muffled overtones.
import ./airway { Airway }

// A tube that's closed at the throat rings with a wave four times as long as itself. Sound travels
// at 336 m/s in cool air and a unit is 5 cm, so this is the pitch of a tube of one unit.
const unit_hertz = 1680.0

// Each overtone is named by how many times the pitch it is.
pub const overtones: List<Int> = [2, 3, 4, 5, 6, 7, 8]

pub type Units = Int where it >= 1

// Floats can't tell all whole numbers apart, so the proofs about pitch and distance stop at this
// length. No crest has room for even 50 pieces.
pub const longest_proved = 1_000_000

// All that there is to hear in a honk.
pub data Voice { length: Units, muffled: Set<Int> = Set() }

pub fn Voice.hertz(self) -> F64 { unit_hertz / F64(@length) }

// There's no voice unless the air reaches the nostril.
pub fn of(airway: Airway) -> Voice? {
  claim (result is none) == (airway.length() is none)
  claim if result is some(voice) { airway.length() == voice.length }
  claim if result is some(voice) {
    every overtone: Int {
      voice.muffled.has(overtone)
        == (overtones.has(overtone)
          and any _, branch in airway.dead_ends { muffles(voice.length, branch, overtone) })
    }
  }

  length: Units = try airway.length()
  muffled = overtones.filter(overtone => is_muffled(airway, length, overtone))
  Voice { length, muffled: Set.of(muffled) }
}

// A longer passage always has a deeper pitch, whatever its route and its dead ends.
pub proof fn longer_is_deeper(short: Airway, long: Airway) {
  require short.length() is some(fewer)
    and long.length() is some(more)
    and 1 <= fewer < more <= longest_proved

  claim if of(short) returns some(high) {
    if of(long) returns some(deep) { 0.0 < deep.hertz() < high.hertz() }
  }
}

fn is_muffled(airway: Airway, length: Units, overtone: Int) -> Bool {
  airway.dead_ends.any((_, branch) => muffles(length, branch, overtone))
}

// A dead end swallows the notes at which it rings. The lowest is length ÷ branch times the pitch,
// and the others are 3, 5, 7… times that. It muffles any overtone that's within a third of one of
// them.
pub fn muffles(length: Units, branch: Int, overtone: Int) -> Bool {
  claim if branch > 0 and overtone > 0 {
    result == any odd: Int { rings_near(length, branch, odd, overtone) }
  }

  claim if branch > 0 and overtone * branch == length { result }
  claim if branch > 0 and overtone > 0 and (3 * overtone + 1) * branch < 3 * length { not result }

  // Counted in 1 ÷ branch of the pitch, those notes are the odd multiples of the length.
  gap = ((overtone * branch).floor_mod(2 * length) - length).abs()
  spec nearest = 2 * (overtone * branch / (2 * length)) + 1
  prove if branch > 0 and overtone > 0 {
    rings_near(length, branch, nearest, overtone) == (3 * gap <= branch)
  }

  3 * gap <= branch
}

// Whether an overtone is within a third of odd × length ÷ branch, with the fractions cleared.
spec fn rings_near(length: Int, branch: Int, odd: Int, overtone: Int) -> Bool {
  odd > 0 and odd % 2 == 1 and 3 * (overtone * branch - odd * length).abs() <= branch
}

// The notes that a branch swallows, as multiples of the pitch, as far as the last overtone's reach.
pub fn notches(length: Units, branch: Int) -> List<F64> {
  highest = overtones[overtones.size - 1]
  var found = List<F64>(), odd = 1
  while 3 * odd * length <= (3 * highest + 1) * branch {
    found.push(F64(odd * length) / F64(branch))
    odd += 2
  }

  found
}
