// Where cells, tubes and a crest's outline are in the picture.
import ../rules/crest { Crest, nostril, throat }
import ../rules/hex { Cell, Side }

// These make each cell 60 across, whichever way it's crossed.
const half_width = 30.0
const row_height = 52.0

// The outline keeps at least this far from the center of a cell.
const bone_radius = 45.0

pub data Point { x: F64 = 0.0, y: F64 = 0.0 }
pub Point is vector

pub fn Point.length(self) -> F64 { (@x * @x + @y * @y).sqrt() }

pub fn Point.text(self) -> Text { "{@x.to_fixed(1)} {@y.to_fixed(1)}" }

pub fn center(cell: Cell) -> Point {
  Point { x: F64(cell.x) * half_width, y: F64(cell.y) * row_height }
}

// The way from a cell's center to its neighbor's.
pub fn step(side: Side) -> Point { center(Cell { x: side.dx, y: side.dy }) }

// Tubes reach just past their cell's edge, so that no seam shows between two.
fn mouth(side: Side) -> Point { step(side) * 0.51 }

fn handle(side: Side) -> Point { step(side) * 0.05 }

// A tube between two sides of a cell that's centered on the origin.
pub fn through_path(from: Side, to: Side) -> Text {
  "M {mouth(from).text()} C {handle(from).text()} {handle(to).text()} {mouth(to).text()}"
}

// The middle of that tube.
pub fn through_middle(from: Side, to: Side) -> Point {
  (mouth(from) + mouth(to) + (handle(from) + handle(to)) * 3.0) / 8.0
}

// A tube from one side to a point inside the cell.
pub fn arm_path(from: Side, to: Point) -> Text {
  "M {mouth(from).text()} Q {(step(from) * 0.25).text()} {to.text()}"
}

// A smooth line round the crest, which is drawn tight over its cells as a rubber band would be.
pub fn outline_path(crest: Crest) -> Text {
  var points = rim(crest).map(((cell, side)) => center(cell) + step(side))
  for _ in 0..10 {
    points = smoothed(points).map(point => clear_of(crest, point))
  }

  var path = ""
  for index, point in points {
    if index == 0 { path.add("M {((around(points, -1) + point) / 2.0).text()}") }
    path.add(" Q {point.text()} {((point + around(points, index + 1)) / 2.0).text()}")
  }

  path + " Z"
}

// The crest's outer edges, in clockwise order.
fn rim(crest: Crest) -> List<(Cell, Side)> {
  top_left = crest.hollow.keys().min_by(cell => (cell.y, cell.x)) else return []
  var edges = List<(Cell, Side)>(), cell = top_left, side = Side.north_west
  while edges.first() != (cell, side) {
    edges.push((cell, side))
    ahead = cell.neighbor(side.turned(1))
    (cell, side) = if crest.hollow.has(ahead) {
      (ahead, side.turned(5))
    } else {
      (cell, side.turned(1))
    }
  }

  edges
}

fn clear_of(crest: Crest, take point: Point) -> Point {
  for cell in crest.hollow {
    away = point - center(cell)
    if away.length() < bone_radius { point = center(cell) + away * (bone_radius / away.length()) }
  }

  point
}

fn smoothed(ring: [Point]) -> List<Point> {
  List.filled_by(ring.size, i => (around(ring, i - 1) + ring[i] * 2.0 + around(ring, i + 1)) / 4.0)
}

fn around(ring: [Point], index: Int) -> Point { ring[index.floor_mod(ring.size)] }

// The part of the picture that shows.
pub data Frame { corner: Point, size: Point }

// It has room for the head, which is always the same, and for the crest.
pub fn frame(crest: Crest) -> Frame {
  var corner = Point { x: -150.0, y: -190.0 }
  for cell in crest.hollow {
    corner.x = min(corner.x, center(cell).x - 80.0)
    corner.y = min(corner.y, center(cell).y - 85.0)
  }

  Frame { corner, size: Point { x: 405.0, y: 215.0 } - corner }
}

pub fn Frame.view_box(self) -> Text { "{@corner.text()} {@size.text()}" }

// Finds a pixel of an element in the picture, which is scaled to fit and stands at its bottom
// middle.
pub fn Frame.locate(self, pixel: Point, element: Point) -> Point {
  scale = min(element.x / @size.x, element.y / @size.y)
  spare = element - @size * scale
  @corner + (pixel - Point { x: spare.x / 2.0, y: spare.y }) / scale
}

// A press anywhere on the head counts as the throat or the nostril, whichever is nearer.
pub fn cell_pressed(crest: Crest, point: Point) -> Cell? {
  cell = try nearest_cell(crest, point)
  if not crest.hollow.has(cell) or (center(cell) - point).length() <= bone_radius {
    cell
  } else {
    none
  }
}

// A drag that only clips a cell's corner doesn't enter it. Beyond the outline it's in a cell of
// bone, where nothing can be carved, but a press that gets there is no longer a tap.
pub fn cell_crossed(crest: Crest, point: Point) -> Cell? {
  cell = try nearest_cell(crest, point)
  distance = (center(cell) - point).length()
  if distance <= half_width + 0.5 { return cell }
  if distance <= bone_radius { return none }
  Side.all.map(side => cell.neighbor(side)).min_by(bone => (center(bone) - point).length())
}

fn nearest_cell(crest: Crest, point: Point) -> Cell? {
  (crest.hollow.keys() + [throat, nostril]).min_by(cell => (center(cell) - point).length())
}
