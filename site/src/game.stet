// The state of play: which dinosaur is on show, and what's in its crest.
import ./rules/airway { trace }
import ./rules/layout { Layout }
import ./rules/levels

pub var level_index = 0
pub var layout = Layout(levels.all[0].crest)

pub live level = levels.all[@level_index]
pub live airway = trace(@layout)

pub fn open_level(index: Int) {
  @level_index = index
  @layout = Layout(@level.crest)
}
