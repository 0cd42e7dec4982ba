// The row of dinosaurs, and which of them is on show.
import ../rules/levels { Level }
import ../rules/strays
import ./save

// The real dinosaurs are followed by one invented stray at a time.
pub const stray_index = levels.all.size

// This is none until the player has chosen a dinosaur in this tab.
var chosen_index: Int? = none

live first_index = if 0 <= save.first_open <= stray_index { save.first_open } else { 0 }
pub live level_index = @chosen_index else @first_index
pub live stray_number = save.current.stray_number
pub live roster = levels.all + [strays.level(@stray_number)]
pub live level = @roster[@level_index]
pub live is_stray = @level_index == stray_index
pub live has_won_all = levels.all.all(dinosaur => is_won(dinosaur))

pub fn show(index: Int) {
  @chosen_index = index
  save.change(it => it.open(index))
}

pub fn is_won(dinosaur: Level) -> Bool { save.current.is_won(dinosaur.name) }

pub fn is_helped(dinosaur: Level) -> Bool { save.current.is_helped(dinosaur.name) }

// Which colors a dinosaur has. Strays borrow the real ones' in turn.
pub fn coat(index: Int) -> Int {
  if index == stray_index { Int(@stray_number) % stray_index } else { index }
}
