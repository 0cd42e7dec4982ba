// Draws one piece, colored and numbered by the part that it plays in the airway.
import ../rules/airway { Airway, Role }
import ../rules/hex { Cell, Side }
import ../rules/layout { Layout }
import ./geometry { Point }

// The first two of `sides` are the trunk, and a fork's third is its arm.
pub view Tube(sides: [Side], role: Role, arm_role: Role, number: Int? = none) {
  live middle = if sides is [from, to, ..] { geometry.through_middle(from, to) } else { Point {} }
  live trunk = match sides {
    [from, to, ..] => geometry.through_path(from, to)
    [only] => geometry.arm_path(only, Point {})
    [] => ""
  }

  live arm = if sides is [_, _, third] { geometry.arm_path(third, @middle) } else { "" }

  <path class="wall" d="{@trunk} {@arm}"/>
  if sides.size == 1 { <circle class="bulb {role.name}" r="16"/> }
  if sides.size == 3 { <path class="air arm {arm_role.name}" d={@arm}/> }
  <path class="air trunk {role.name}" d={@trunk}/>
  if number is some(count) { <text x={@middle.x} y={@middle.y}>"{count}"</text> }
}

// A piece by itself, as an icon.
pub view SampleTube(sides: [Side], role: Role) {
  <svg class="sample" viewBox="-34 -34 68 68" aria-hidden="true">
    <Tube sides={sides} role={role} arm_role={:branch}/>
  </svg>
}

pub view PlacedTube(layout: Layout, airway: Airway, cell: Cell) {
  // The sides that lead along the passage come first, so that a branch is the arm of its fork.
  live sides = Side.all
    .filter(side => layout.opens(cell, side))
    .sorted_by(side => Int(role_beyond(layout, airway, cell, side)))
  live arm_role = if @sides.last() is some(side) {
    role_beyond(layout, airway, cell, side)
  } else {
    :loose
  }

  <Tube
    sides={@sides}
    role={airway.role(cell)}
    arm_role={@arm_role}
    number={airway.count_at(cell)}
  />
}

fn role_beyond(layout: Layout, airway: Airway, cell: Cell, side: Side) -> Role {
  if layout.joins(cell, side) { airway.role(cell.neighbor(side)) } else { :loose }
}
