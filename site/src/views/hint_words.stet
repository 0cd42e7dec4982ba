// Puts a hint into words.
import ../rules/hints { Finding }
import ./board { position }

pub fn sentence(finding: Finding) -> Text {
  match finding {
    :matches => "Your crest already matches, so honk!"
    :one_change => "So close! One change would do it."
    :all_fits => "Everything so far fits. Keep going!"
    :good_passage(_) => "The marked passage can stay. The rest needs work."
    :good_route(run) => {
      end = position(run[run.size - 1]).lower_ascii()
      "The route is good for {run.size.with_noun("piece", "pieces")}, ending at {end}."
    }
  }
}
