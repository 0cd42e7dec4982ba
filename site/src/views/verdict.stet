// Says what the herd made of the last honk, and what to try next. A hint takes its place.
import icons { Icon }
import ../game/editor
import ../game/hinting
import ../game/honking
import ../game/stage
import ../game/travel
import ../rules/herd
import ../rules/voice { Voice }
import ./hint_words

pub view Verdict() {
  <div
    id="verdict"
    class="verdict"
    class.accepted={honking.is_accepted}
    class.hinting={hinting.hint is not none}
    tabindex="-1"
  >
    <p role="status">
      if hinting.hint is some(hint) {
        <strong>{hint_words.sentence(hint.finding)}</strong>
        if hinting.step is some(step) { " {hint_words.instruction(step, editor.kept)}" }
      } else {
        <strong>{headline()}</strong>" "{advice()}
      }
    </p>
    // These are two buttons in two places, and a held key doesn't repeat, so that asking for a step
    // can't also take it.
    if hinting.step is not none {
      <button
        class="do"
        autofocus
        on.keydown.enter={if event.repeat { event.prevent_default() }}
        on.click={hinting.do_step()}
      >
        "Do it"
      </button>
    } else if hinting.hint?.step is not none {
      <button class="show" on.click={hinting.show_step()}>"Show me a step"</button>
    }
    if honking.is_accepted or stage.is_stray {
      <button class="next" aria-label="Next dinosaur" on.click={travel.open_next_level()}>
        "Next"<Icon name={icons.arrow_right}/>
      </button>
    }
  </div>
}

fn headline() -> Text {
  if honking.is_accepted {
    "The herd knows you!"
  } else {
    "The herd is {herd.figure(honking.paces)} paces away."
  }
}

fn advice() -> Text {
  match honking.heard {
    :nothing => "Honk to call it closer."
    :honk(last) if last != editor.honk => "Your voice has changed, so honk again."
    :honk(none) => "That was just a puff. The air has to reach the nostril."
    :honk(_) if honking.is_accepted and stage.has_won_all and not stage.is_stray =>
      "All eight are home, and there are strays to find."
    :honk(some(honk)) => advice_on(stage.level.call, honk)
  }
}

// The pitch comes first, since changing it changes what the dead ends muffle.
fn advice_on(call: Voice, honk: Voice) -> Text {
  gap = (call.length - honk.length).abs().with_noun("unit", "units")
  if honk.length < call.length { return "Too high. Make the passage {gap} longer." }
  if honk.length > call.length { return "Too deep. Make the passage {gap} shorter." }

  var fixes = List<Text>()
  (too_loud, too_quiet) = (herd.too_loud(call, honk), herd.too_quiet(call, honk))
  if not too_loud.is_empty() { fixes.push("muffle {names(too_loud)}") }
  if not too_quiet.is_empty() { fixes.push("let {names(too_quiet)} ring") }
  if fixes.is_empty() {
    "That’s its call exactly."
  } else {
    "The pitch is right. Now {fixes.join(", and ")}."
  }
}

fn names(overtones: [Int]) -> Text { overtones.map(overtone => "×{overtone}").join(" and ") }
