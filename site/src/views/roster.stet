// The row of dinosaurs to choose from.
import icons { Icon }
import widgets/tabs
import ../game/stage
import ../game/travel
import ../rules/levels { Level }
import ./head { Head }

pub view Roster() {
  <tabs.Tabs
    id="levels"
    class="levels"
    aria-label="Dinosaurs"
    items={List.filled_by(stage.roster.size, index => index)}
    selected={stage.level_index}
    on.select={travel.open_level(value)}
  >
    view label(index) {
      <Badge level={stage.roster[index]} coat={stage.coat(index)}/>
    }
  </tabs.Tabs>
}

view Badge(level: Level, coat: Int) {
  <span data-tip={level.name}>
    <svg class="coat-{coat}" viewBox="-470 -350 880 570" aria-hidden="true">
      <Head crest={level.crest}/>
    </svg>
  </span>
  <span class="sr-only">{level.name}</span>
  if stage.is_won(level) and stage.is_helped(level) {
    <span class="won helped">
      <Icon name={icons.lightbulb}/><span class="sr-only">"(reunited with help)"</span>
    </span>
  } else if stage.is_won(level) {
    <span class="won"><Icon name={icons.check}/><span class="sr-only">"(reunited)"</span></span>
  }
}
