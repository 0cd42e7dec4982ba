import ./sketch { sketch }

fn branch_lengths(airway: Airway) -> List<Int> { airway.dead_ends.values().sorted() }

test "a passage is as long as its pieces, and a branch as long as its own" {
  airway = trace(sketch([
    `        o---o   o`,
    `       /       /`,
    `  o---o---o---o`,
    ` /             \`,
    `T               N`,
  ]))
  expect airway.length() == 4
  expect branch_lengths(airway) == [1, 2]
  expect airway.role(Cell { x: 2, y: 0 }) == :passage
  expect airway.role(Cell { x: 3, y: -1 }) == :branch
}

test "a gap blocks the air, and leaves the pieces beyond it loose" {
  airway = trace(sketch([`  o---o   o---o`, ` /             \`, `T               N`]))
  expect airway.length() is none and airway.dead_ends.is_empty()
  expect airway.role(Cell { x: 2, y: 0 }) == :blocked
  expect airway.role(Cell { x: 4, y: 0 }) == :loose
}

test "each tip of a forked branch is measured from the passage" {
  airway = trace(sketch([
    `      o`,
    `       \`,
    `        o---o---o`,
    `       /`,
    `  o---o---o---o`,
    ` /             \`,
    `T               N`,
  ]))
  expect branch_lengths(airway) == [2, 3]
}

test "air takes the shorter way round a loop, and the longer is a branch as far as its middle" {
  airway = trace(sketch([
    `    o---o---o`,
    `   /         \`,
    `  o---o---o---o`,
    ` /             \`,
    `T               N`,
  ]))
  expect airway.length() == 4 and branch_lengths(airway) == [2]
}

test "two ways of the same length are one passage" {
  airway = trace(sketch([
    `    o---o---o`,
    `   /   /     \`,
    `  o---o       o`,
    ` /             \`,
    `T               N`,
  ]))
  expect airway.length() == 5 and airway.dead_ends.is_empty()
}

test "a loop with no middle piece is two dead ends that meet" {
  airway = trace(sketch([
    `    o---o`,
    `   /     \`,
    `  o---o---o---o`,
    ` /             \`,
    `T               N`,
  ]))

  expect branch_lengths(airway) == [1, 1]
}
