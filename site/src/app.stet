// A game in which the player plumbs a duck-billed dinosaur's crest, until its honk matches its
// herd's.
import widgets/tabs
import ./game
import ./rules/levels
import ./views/board { Board }
import ./views/head { Head }
import ./views/tray { Tray }

view Page() {
  <div class="page dark coat-{game.level_index}">
    <header>
      <h1>"Plumb a Dinosaur’s Crest"</h1>
      <LevelTabs/>
    </header>
    <main>
      <tabs.Panel id="levels" class="stage">
        <section class="story">
          <h2>{game.level.name}</h2>
          <p>{game.level.story}</p>
        </section>
        <div class="portrait"><Board/></div>
      </tabs.Panel>
      <div class="console">
        <Tray/>
      </div>
    </main>
  </div>
}

view LevelTabs() {
  <tabs.Tabs
    id="levels"
    class="levels"
    aria-label="Dinosaurs"
    items={List.filled_by(levels.all.size, index => index)}
    selected={game.level_index}
    on.select={game.open_level(value)}
  >
    view label(index) {
      <svg class="coat-{index}" viewBox="-470 -350 880 570" aria-hidden="true">
        <Head crest={levels.all[index].crest}/>
      </svg>
      <span class="sr-only">{levels.all[index].name}</span>
    }
  </tabs.Tabs>
}
