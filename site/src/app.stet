// A game in which the player plumbs a duck-billed dinosaur's crest, until its honk matches its
// herd's.
import icons { Icon }
import widgets/dialog
import widgets/tabs
import widgets/tooltips
import ./calls
import ./game/editor
import ./game/hinting
import ./game/honking
import ./game/stage
import ./keys
import ./sound/speaker { Speaker, WebSpeaker }
import ./views/board { Board }
import ./views/chart { Chart }
import ./views/help { Help }
import ./views/roster { Roster }
import ./views/stray_form { StrayForm }
import ./views/tray { Tray }
import ./views/valley { Valley }
import ./views/verdict { Verdict }

with Speaker = WebSpeaker {}

view Page() {
  var shows_help = false

  <div class="page dark coat-{stage.coat(stage.level_index)}" on.keydown={keys.press(event)}>
    <header id="top">
      <h1>"Plumb a Dinosaur’s Crest"</h1>
      <Roster/>
      <button
        class="ghost icon"
        aria-label="Mute"
        data-tip="Sound on or off"
        aria-pressed={calls.is_muted}
        on.click={calls.toggle_mute()}
      >
        <Icon name={if calls.is_muted { icons.volume_x } else { icons.volume_2 }}/>
      </button>
      <button
        class="ghost icon"
        aria-label="How to play"
        data-tip="How to play"
        on.click={@shows_help = true}
      >
        <Icon name={icons.circle_help}/>
      </button>
    </header>
    <main>
      <tabs.Panel id="levels" class="stage">
        <section class="story">
          <Story/>
          <Verdict/>
        </section>
        <div class="distance"><Valley/></div>
        <div class="portrait"><Board/></div>
      </tabs.Panel>
      <div class="console">
        <Tray/>
        <CallButtons/>
        <Chart/>
        // A phone has the stray's field here, below what's needed for play, and a short one the
        // story.
        <section class="afterword"><Story/></section>
      </div>
    </main>
    <tooltips.Tooltips/>
    <dialog.ConfirmDialog/>
    if @shows_help { <Help on.close={@shows_help = false}/> }
  </div>
}

view Story() {
  <h2>{stage.level.name}</h2>
  <p>{stage.level.story}</p>
  if stage.is_stray { <StrayForm/> }
}

view CallButtons() {
  <div class="calls">
    <button
      class="primary honk"
      class.ready={editor.honk == stage.level.call and not honking.is_accepted}
      on.click={honking.sound_honk()}
    >
      "Honk!"
    </button>
    <button class="ghost listen" on.click={honking.listen()}>
      <Icon name={icons.ear}/>"Hear the herd"
    </button>
    <button class="ghost ask" on.click={ask_for_hint()}>
      <Icon name={icons.lightbulb}/>"Hint"
    </button>
  </div>
}

// The focus goes along, since the hint's own buttons are many tab stops away. So does the
// page, since the controls may have been scrolled over the hint.
fn ask_for_hint() {
  hinting.ask()
  Window.focus("verdict")
  Window.scroll_into_view("top")
}
