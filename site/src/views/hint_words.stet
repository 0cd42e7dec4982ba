// Puts a hint into words.
import ../rules/hints { Finding }
import ../rules/layout { Layout }
import ../rules/steps { Step }
import ./board { open_sides, position }

pub fn sentence(finding: Finding) -> Text {
  match finding {
    :matches => "Your crest already matches, so honk!"
    :one_change => "So close! One change would do it."
    :all_fits => "Everything so far fits. Keep going!"
    :good_passage(_) => "The marked passage can stay. The rest needs work."
    :good_route(run) => {
      end = position(run[run.size - 1]).lower_ascii()
      "The route is good for {run.size.with_noun("piece", "pieces")}, ending at {end}."
    }
  }
}

pub fn instruction(step: Step, layout: Layout) -> Text {
  "{position(step.cell)}: {change(step, layout)}."
}

fn change(step: Step, layout: Layout) -> Text {
  piece = step.piece else return "remove the piece"
  (name, sides) = (piece.shape.kind.label.lower_ascii(), open_sides(piece))
  match layout.pieces.get(step.cell)?.shape {
    none => "lay a {name}, open {sides}"
    _ if layout.is_fossil(step.cell) => "turn the fossil to open {sides}"
    some(shape) if shape == piece.shape => "turn the {name} to open {sides}"
    some(_) => "swap in a {name}, open {sides}"
  }
}
