// A game in which the player plumbs a duck-billed dinosaur's crest, until its honk matches its
// herd's.
import icons { Icon }
import widgets/tabs
import ./calls
import ./sound/speaker { Speaker, WebSpeaker }
import ./game
import ./keys
import ./views/help { Help }
import ./rules/levels
import ./views/board { Board }
import ./views/head { Head }
import ./views/chart { Chart }
import ./views/tray { Tray }
import ./views/valley { Valley }
import ./views/verdict { Verdict }

with Speaker = WebSpeaker {}

view Page() {
  var shows_help = false

  <div class="page dark coat-{game.level_index}" on.keydown={keys.press(event)}>
    <header>
      <h1>"Plumb a Dinosaur’s Crest"</h1>
      <LevelTabs/>
      <button
        class="ghost icon"
        aria-label="Mute"
        aria-pressed={calls.is_muted}
        on.click={calls.toggle_mute()}
      >
        <Icon name={if calls.is_muted { icons.volume_x } else { icons.volume_2 }}/>
      </button>
      <button class="ghost icon" aria-label="How to play" on.click={@shows_help = true}>
        <Icon name={icons.circle_help}/>
      </button>
    </header>
    <main>
      <tabs.Panel id="levels" class="stage">
        <section class="story">
          <h2>{game.level.name}</h2>
          <p>{game.level.story}</p>
          <Verdict/>
        </section>
        <div class="distance"><Valley/></div>
        <div class="portrait"><Board/></div>
      </tabs.Panel>
      <div class="console">
        <Tray/>
        <CallButtons/>
        <Chart/>
      </div>
    </main>
    if @shows_help { <Help on.close={@shows_help = false}/> }
  </div>
}

view LevelTabs() {
  <tabs.Tabs
    id="levels"
    class="levels"
    aria-label="Dinosaurs"
    items={List.filled_by(levels.all.size, index => index)}
    selected={game.level_index}
    on.select={game.open_level(value)}
  >
    view label(index) {
      <svg class="coat-{index}" viewBox="-470 -350 880 570" aria-hidden="true">
        <Head crest={levels.all[index].crest}/>
      </svg>
      <span class="sr-only">{levels.all[index].name}</span>
      if game.is_won(levels.all[index]) {
        <span class="won"><Icon name={icons.check}/><span class="sr-only">"(reunited)"</span></span>
      }
    }
  </tabs.Tabs>
}

view CallButtons() {
  <div class="calls">
    <button class="primary honk" on.click={game.sound_honk()}>"Honk!"</button>
    <button class="ghost" on.click={game.listen()}><Icon name={icons.ear}/>"Hear the herd"</button>
  </div>
}
