// What's kept between visits.
import json { Json }
import ./hex { Cell }
import ./layout { Layout }
import ./levels { Level }
import ./piece { Piece }

pub data Placed is Json { cell: Cell, piece: Piece }

pub data Work is Json { pieces: List<Placed> = [], is_won: Bool = false }

// `work` goes by each dinosaur's name.
pub data Progress is Json {
  last_open: Int = 0,
  stray_number: u32 = 1,
  work: Map<Text, Work> = Map(),
}

pub fn Progress.is_won(self, level: Level) -> Bool { @work.get(level.name)?.is_won else false }

pub fn Progress.win(edit self, level: Level) {
  @work.get_or_insert(level.name, Work {}).is_won = true
}

// Only one stray is remembered, so that what's saved doesn't grow.
pub fn Progress.replace_stray(edit self, stray: Level) {
  _ = @work.swap_remove(stray.name)
  @stray_number = @stray_number +% 1
}

// Saved pieces are put back one by one, so any that the crest can't hold are left out.
pub fn Progress.layout(self, level: Level) -> Layout {
  var layout = Layout(level.crest)
  if @work.get(level.name) is some(work) {
    for placed in work.pieces { layout.put(placed.cell, placed.piece) }
  }

  layout
}

pub fn Progress.keep(edit self, level: Level, layout: Layout) {
  edit work = @work.get_or_insert(level.name, Work {})
  work.pieces = layout.pieces.map((cell, piece) => Placed { cell, piece })
}
