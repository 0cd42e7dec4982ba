// Compares the honk with the herd's call: first the pitch, and then the overtones.
import ../game/editor
import ../game/stage
import ../rules/voice { Voice }
import ../sound/synth

const column_width = 48.0
const baseline = 80.0
const tallest_bar = 72.0

// Each length of dead end that the crest has, longest first.
live branches = Set.of(editor.airway.dead_ends.values()).keys().sorted().reversed()

// A note that a dead end swallows, and where it is in the chart.
data Notch { branch: Int, x: F64 }

live notches = find_notches()

pub view Chart() {
  <section class="chart" aria-label="Your honk and the herd’s call">
    <div class="pitches">
      <Pitch who="herd" label="Herd" sound={stage.level.call}/>
      <Pitch who="you" label="You" sound={editor.honk}/>
    </div>
    <svg viewBox="20 0 400 99" role="group" aria-label="Overtones">
      for index, notch in @notches key index { <Band x={notch.x}/> }
      for multiple in [1] + voice.overtones { <Column multiple={multiple}/> }
      // The numbers come last, so that nothing is drawn over them.
      <g aria-hidden="true">
        for index, notch in @notches key index { <Number notch={notch}/> }
      </g>
    </svg>
    <p class="sums">{sums()}</p>
  </section>
}

view Pitch(who: Literal, label: Str, sound: Voice?) {
  live longest = max(stage.level.call.length + 4, editor.honk?.length else 0)

  <p class="pitch {who}">
    <strong>{label}</strong>
    if sound is some(voice) {
      <span class="units">
        for _ in 0..voice.length { <i style.width="{100.0 / F64(@longest)}%"></i> }
      </span>
      <span class="figures">"{voice.length} units · {voice.hertz().to_fixed(0)} Hz"</span>
    } else {
      <span class="silent">"No air reaches the nostril yet"</span>
    }
  </p>
}

// The herd's level is an outline, for the player's bar to fill.
view Column(multiple: Int) {
  live is_wanted_muffled = stage.level.call.muffled.has(multiple)
  live is_wrong = editor.honk is some(honk) and honk.muffled.has(multiple) != @is_wanted_muffled
  live outline_height = 2.0 + tallest_bar * level(stage.level.call, multiple)
  live name = if multiple == 1 { "pitch" } else { "×{multiple}" }

  <g
    class="column"
    class.wrong={@is_wrong}
    role="img"
    aria-label="{@name}: {describe(multiple)}"
    transform="translate({F64(multiple) * column_width} {baseline})"
  >
    <rect
      class="yours"
      x="-11"
      width="22"
      y={-tallest_bar}
      height={tallest_bar}
      style.transform="scaleY({level(editor.honk, multiple).round_to(3)})"
    />
    <path class="wanted" d="M -13 0 v -{@outline_height.to_fixed(1)} h 26 V 0"/>
    if @is_wanted_muffled { <text class="hush" y="-10">"muffle"</text> }
    <text class="name" y="15">{@name}</text>
  </g>
}

// An overtone is muffled if its middle is in a band.
view Band(x: F64) {
  <rect
    class="band"
    transform="translate({x} 0)"
    x={-column_width / 3.0}
    width={column_width * 2.0 / 3.0}
    height={baseline}
    rx="6"
    aria-hidden="true"
  />
}

view Number(notch: Notch) {
  <g class="notch" transform="translate({notch.x} 0)">
    <circle cy="12" r="9"/>
    <text y="16">"{notch.branch}"</text>
  </g>
}

fn find_notches() -> List<Notch> {
  honk = editor.honk else return []
  var found = List<Notch>()
  for branch in @branches {
    for note in voice.notches(honk.length, branch) {
      found.push(Notch { branch, x: note * column_width })
    }
  }

  found
}

fn level(sound: Voice?, multiple: Int) -> F64 { synth.strength(sound else return 0.0, multiple) }

fn describe(multiple: Int) -> Text {
  "{state(stage.level.call, multiple)} for the herd, {state(editor.honk, multiple)} for you"
}

fn state(sound: Voice?, multiple: Int) -> Text {
  heard = sound else return "silent"
  if heard.muffled.has(multiple) { "muffled" } else { "ringing" }
}

fn sums() -> Text {
  if editor.honk is some(honk) and not @branches.is_empty() {
    "Dead ends: " + @branches.map(branch => division(honk.length, branch)).join(", ")
  } else if stage.level.call.muffled.is_empty() {
    "This herd lets every overtone ring"
  } else {
    "Passage ÷ dead end = the overtone that it muffles"
  }
}

fn division(length: Int, branch: Int) -> Text {
  answer = if length % branch == 0 {
    "= {length / branch}"
  } else {
    "≈ {(F64(length) / F64(branch)).to_fixed(1)}"
  }

  "{length} ÷ {branch} {answer}"
}
