// What's kept between visits.
import json { Json }
import ./herd
import ./hex { Cell }
import ./layout { Layout }
import ./levels { Level }
import ./piece { Piece }
import ./voice { Voice }

pub data Placed is Json { cell: Cell, piece: Piece }

// A herd `is_helped` if a step was shown for it before it was won.
pub data Work is Json { pieces: List<Placed> = [], is_won: Bool = false, is_helped: Bool = false }

// `work` goes by each dinosaur's name. It's private, so the page can't award a win by itself.
pub type Progress {
  pub readonly last_open: Int = 0,
  pub readonly stray_number: u32 = 1,
  work: Map<Text, Work> = Map(),
}
  // Only a honk wins a herd.
  claim every method except [hear] {
    every name: Text {
      if @is_won(name) { (old self).is_won(name) }
    }
  }
  // Nothing takes a win from one of the real dinosaurs.
  claim every method {
    every level in levels.all {
      if (old self).is_won(level.name) { @is_won(level.name) }
    }
  }
  // Only a step gives help, and only a new stray takes any away.
  claim every method except [show_step, replace_stray] {
    every name: Text { @is_helped(name) == (old self).is_helped(name) }
  }
  // A win's mark never changes for as long as the win is kept.
  claim every method {
    every name: Text {
      if (old self).is_won(name) and @is_won(name) {
        @is_helped(name) == (old self).is_helped(name)
      }
    }
  }
  // Opening a dinosaur, honking or showing a step changes nobody's pieces.
  claim every method except [keep, replace_stray] {
    every name: Text { @pieces(name) == (old self).pieces(name) }
  }

pub Progress is Json

fn Progress.pieces(self, name: Str) -> List<Placed> { @work.get(name)?.pieces else [] }

pub fn Progress.new() -> Progress {
  claim every name: Text { not result.is_won(name) and not result.is_helped(name) }

  Progress {}
}

pub fn Progress.open(edit self, index: Int) { @last_open = index }

pub fn Progress.is_won(self, name: Str) -> Bool { @work.get(name)?.is_won else false }

pub fn Progress.is_helped(self, name: Str) -> Bool { @work.get(name)?.is_helped else false }

// A step is help unless its herd has already been won.
pub fn Progress.show_step(edit self, level: Level) {
  claim every name: Text { @is_won(name) == (old self).is_won(name) }
  claim every name: Text {
    @is_helped(name) == ((old self).is_helped(name) or (name == level.name and not @is_won(name)))
  }

  if not @is_won(level.name) { @work.get_or_insert(level.name, Work {}).is_helped = true }
}

// A herd is won by a honk that matches its call, and a later wrong one doesn't lose it.
pub fn Progress.hear(edit self, level: Level, honk: Voice?) {
  spec is_right = honk is some(voice) and herd.is_match(level.call, voice)
  claim every name: Text {
    @is_won(name) == ((old self).is_won(name) or (name == level.name and is_right))
  }

  if herd.accepts(level.call, honk) { @work.get_or_insert(level.name, Work {}).is_won = true }
}

// Only one stray is remembered, so that what's saved doesn't grow. This does nothing if another tab
// has already replaced the stray with this number.
pub fn Progress.replace_stray(edit self, number: u32) {
  claim if number == old @stray_number {
    @stray_number == number +% 1
  } else {
    identical(self, old self)
  }

  // A new stray starts with nothing, though an earlier one may have had its name.
  claim if @stray_number != old @stray_number {
    every name, _ in @work {
      any level in levels.all { level.name == name }
    }
  }

  claim every level in levels.all { @pieces(level.name) == (old self).pieces(level.name) }
  claim every level in levels.all { @is_helped(level.name) == (old self).is_helped(level.name) }

  if number != @stray_number { return }
  @work.retain((name, _) => is_real(name))
  @stray_number = @stray_number +% 1
}

fn is_real(name: Str) -> Bool { levels.all.any(level => level.name == name) }

// Saved pieces are put back one by one, so any that the crest can't hold are left out.
pub fn Progress.layout(self, level: Level) -> Layout {
  var layout = Layout(level.crest)
  for placed in @pieces(level.name) { layout.put(placed.cell, placed.piece) }
  layout
}

pub fn Progress.keep(edit self, level: Level, layout: Layout) {
  claim every name: Text { @is_won(name) == (old self).is_won(name) }
  claim every name: Text {
    name == level.name or @pieces(name) == (old self).pieces(name)
  }

  claim every cell, piece in layout.pieces { @pieces(level.name).has(Placed { cell, piece }) }
  claim every placed in @pieces(level.name) { layout.pieces.get(placed.cell) == placed.piece }

  edit work = @work.get_or_insert(level.name, Work {})
  work.pieces = layout.pieces.map((cell, piece) => Placed { cell, piece })
}
