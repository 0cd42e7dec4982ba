import ./sketch { sketch }

type Small = Int where 1 <= it <= 80

fn muffled_by(length: Units, branch: Int) -> List<Int> {
  overtones.filter(overtone => muffles(length, branch, overtone))
}

test "a branch muffles the overtone that is the passage's length over its own" {
  expect muffled_by(12, 4) == [3]
  expect muffled_by(12, 3) == [4]
  expect muffled_by(12, 2) == [6]
  expect muffled_by(12, 1) == []
}

test "a long branch also muffles three times that overtone" {
  expect muffled_by(12, 6) == [2, 6]
  expect muffled_by(5, 5) == [3, 5, 7]
}

test "a third away is near enough, and a half is not" {
  expect muffled_by(10, 3) == [3]
  expect muffled_by(14, 3) == [5]
  expect muffled_by(14, 4) == []
  expect muffled_by(17, 5) == []
}

test "a longer passage sounds deeper" (length: Small) {
  expect Voice { length: length + 1 }.hertz() < Voice { length }.hertz()
  expect Voice { length: 2 * length }.hertz() == Voice { length }.hertz() / 2.0
}

test "the notches that are drawn cover just the overtones that are muffled" {
  for length in 1..=60 {
    for branch in 1..=60 {
      drawn = notches(length, branch)
      covered =
        overtones.filter(overtone => drawn.any(notch => (notch - F64(overtone)).abs() < 0.3334))
      expect covered == muffled_by(length, branch)
    }
  }
}

test "a voice has the pitch of the passage, and loses what any connected branch muffles" {
  layout = sketch([
    `    o---o---o---o`,
    ` `,
    `      o---o`,
    `       \`,
    `        o   o`,
    `       /   /`,
    `  o---o---o---o`,
    ` /             \`,
    `T               N`,
  ])
  expect of(airway.trace(layout)) == Voice { length: 4, muffled: Set.of([4, 7]) }
  expect Voice { length: 4 }.hertz() == 420.0
}

test "a blocked crest has no voice" {
  expect of(airway.trace(sketch([`  o---o`, ` /`, `T`]))) is none
}
