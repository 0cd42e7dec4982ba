// Known ways to match each herd, as drags from a cell. They were found by hand or by a separate
// search.
import ./hex { Cell }

pub data Drag { from: Cell, moves: Text }

fn drag(x: Int, y: Int, moves: Str) -> Drag { Drag { from: Cell { x, y }, moves } }

pub fn to(name: Str) -> List<List<Drag>> {
  match name {
    "Hatchling" => [[drag(-1, 1, "ne ne e e se")]]
    "Velafrons" => [[drag(0, 0, "ne e ne e se w se")], [drag(0, 0, "ne se ne se ne e sw")]]
    "Hypacrosaurus" => [
      [drag(0, 0, "ne se ne se e"), drag(1, -1, "ne e")],
      [drag(0, 0, "ne ne e se se"), drag(0, 0, "e e")],
    ]
    "Corythosaurus" => [
      [drag(0, 0, "e e nw w ne ne e sw se e sw"), drag(0, 0, "w nw ne"), drag(3, -3, "nw w")],
      [drag(0, 0, "nw ne ne ne e se sw w se e se"), drag(0, 0, "e e"), drag(-1, -1, "w ne ne")],
    ]
    "Tsintaosaurus" => [
      [drag(0, 0, "e e nw nw nw e se se se"), drag(1, -3, "nw ne se e nw")],
      [drag(0, 0, "ne ne ne ne se sw se sw e"), drag(3, -3, "nw sw nw ne e")],
    ]
    "Lambeosaurus" => [
      [drag(0, 0, "e e ne w w ne e nw e se se sw"), drag(0, 0, "w ne w w"), drag(3, -3, "ne e e")],
      [
        drag(0, 0, "e e ne nw w ne ne se se e sw sw"),
        drag(5, -3, "ne e se w"),
        drag(2, -2, "sw w w"),
      ],
    ]
    "Olorotitan" => [
      [
        drag(0, 0, "e e nw w w nw nw e se e e se se"),
        drag(-3, -3, "nw sw se se w nw"),
        drag(-1, -3, "e ne se"),
      ],
      [
        drag(0, 0, "e e nw w w nw nw e se e e se se"),
        drag(-3, -3, "ne w sw se sw nw"),
        drag(0, -2, "ne nw e"),
      ],
    ]
    "Parasaurolophus" => [
      [
        drag(0, 0, "e nw w w ne w w nw e nw e se e se e se e sw e"),
        drag(-7, -3, "w nw sw nw"),
        drag(-6, -4, "w nw w"),
      ],
      [
        drag(0, 0, "e nw w w ne w w nw ne se ne se e se e se se ne se"),
        drag(-7, -3, "w nw sw nw"),
        drag(-6, -4, "w nw w"),
      ],
    ]
    else => panic("no answer is known for {name}")
  }
}
