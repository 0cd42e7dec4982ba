// What's kept between visits.
import json { Json }
import ./herd
import ./hex { Cell }
import ./layout { Layout }
import ./levels { Level }
import ./piece { Piece }
import ./strays
import ./voice { Voice }

pub data Placed is Json { cell: Cell, piece: Piece }

// A herd `is_helped` if a step was shown for it before it was won.
pub data Work is Json { pieces: List<Placed> = [], is_won: Bool = false, is_helped: Bool = false }

// `work` goes by each dinosaur's name. It's private, so the page can't award a win by itself.
pub type Progress {
  pub readonly last_open: Int = 0,
  pub readonly stray_number: u32 = 1,
  work: Map<Text, Work> = Map(),

  // The strays that a step has ever been shown for. Their work goes, but they can be opened again.
  shown_strays: Set<u32> = Set(),
}
  // Only a honk wins a herd.
  claim every method except [hear] {
    every name: Text {
      if @is_won(name) { (old self).is_won(name) }
    }
  }
  // Nothing takes a win from one of the real dinosaurs.
  claim every method {
    every level in levels.all {
      if (old self).is_won(level.name) { @is_won(level.name) }
    }
  }
  // Only a step gives help, and only a new stray takes any away.
  claim every method except [show_step, replace_stray] {
    every name: Text { @is_helped(name) == (old self).is_helped(name) }
  }
  // A win's mark never changes for as long as the win is kept.
  claim every method {
    every name: Text {
      if (old self).is_won(name) and @is_won(name) {
        @is_helped(name) == (old self).is_helped(name)
      }
    }
  }
  // Opening a dinosaur, honking or showing a step changes nobody's pieces.
  claim every method except [keep, replace_stray] {
    every name: Text { @pieces(name) == (old self).pieces(name) }
  }
  // Only a new stray changes the number.
  claim every method except [replace_stray] { @stray_number == old @stray_number }
  // A step that was shown for a stray is never forgotten.
  claim every method {
    every number in old @shown_strays { @shown_strays.has(number) }
  }
  claim every method except [show_step, replace_stray] { @shown_strays == old @shown_strays }

pub Progress is Json

fn Progress.pieces(self, name: Str) -> List<Placed> { @work.get(name)?.pieces else [] }

pub fn Progress.new() -> Progress {
  claim every name: Text { not result.is_won(name) and not result.is_helped(name) }

  Progress {}
}

pub fn Progress.open(edit self, index: Int) { @last_open = index }

pub fn Progress.is_won(self, name: Str) -> Bool { @work.get(name)?.is_won else false }

pub fn Progress.is_helped(self, name: Str) -> Bool { @work.get(name)?.is_helped else false }

// A tab can be late to hear that another has replaced the stray. What it saves then is left out,
// since the new stray may have the same name.
fn Progress.is_gone(self, level: Level) -> Bool {
  claim result == (level.stray_number is not none and level.stray_number != @stray_number)

  level.stray_number is some(number) and number != @stray_number
}

// A step is help unless its herd has already been won.
pub fn Progress.show_step(edit self, level: Level) {
  claim every name: Text { @is_won(name) == (old self).is_won(name) }
  spec is_help = not old @is_gone(level) and not old @is_won(level.name)
  claim every name: Text {
    @is_helped(name) == ((old self).is_helped(name) or (name == level.name and is_help))
  }

  claim every number: u32 {
    @shown_strays.has(number) == ((old @shown_strays).has(number) or level.stray_number == number)
  }

  if level.stray_number is some(number) { @shown_strays.add(number) }
  if @is_gone(level) { return }
  if not @is_won(level.name) { @work.get_or_insert(level.name, Work {}).is_helped = true }
}

// A herd is won by a honk that matches its call, and a later wrong one doesn't lose it.
pub fn Progress.hear(edit self, level: Level, honk: Voice?) {
  spec is_right = honk is some(voice) and herd.is_match(level.call, voice)
  claim every name: Text {
    @is_won(name)
      == ((old self).is_won(name) or (name == level.name and is_right and not @is_gone(level)))
  }

  if @is_gone(level) { return }
  if herd.accepts(level.call, honk) { @work.get_or_insert(level.name, Work {}).is_won = true }
}

// Only one stray's work is kept, so that what's saved stays small. This does nothing if another tab
// has already replaced the one that's being left.
pub fn Progress.replace_stray(edit self, left: u32, number: u32) {
  spec is_replaced = left == old @stray_number and number != left
  claim if is_replaced { @stray_number == number } else { identical(self, old self) }

  // The stray starts with no pieces and no win, though an earlier one may have had its name. It has
  // help just if a step was shown for its number.
  claim if is_replaced {
    every name: Text {
      if (every level in levels.all { level.name != name }) {
        @pieces(name).is_empty()
          and not @is_won(name)
          and @is_helped(name) == (name == strays.name_of(number) and @shown_strays.has(number))
      }
    }
  }

  spec leaves_help = is_replaced and (old self).is_helped(strays.name_of(left))
  claim every other: u32 {
    @shown_strays.has(other) == ((old @shown_strays).has(other) or (other == left and leaves_help))
  }

  claim every level in levels.all { @pieces(level.name) == (old self).pieces(level.name) }
  claim every level in levels.all { @is_helped(level.name) == (old self).is_helped(level.name) }

  if left != @stray_number or number == left { return }

  // An earlier version's save has a stray's help only in its work.
  if @is_helped(strays.name_of(left)) { @shown_strays.add(left) }
  @work.retain((name, _) => is_real(name))
  @stray_number = number
  if @shown_strays.has(number) { @work[strays.name_of(number)] = Work { is_helped: true } }
}

fn is_real(name: Str) -> Bool { levels.all.any(level => level.name == name) }

// Saved pieces are put back one by one, so any that the crest can't hold are left out.
pub fn Progress.layout(self, level: Level) -> Layout {
  var layout = Layout(level.crest)
  for placed in @pieces(level.name) { layout.put(placed.cell, placed.piece) }
  layout
}

pub fn Progress.keep(edit self, level: Level, layout: Layout) {
  claim every name: Text { @is_won(name) == (old self).is_won(name) }
  claim every name: Text {
    name == level.name or @pieces(name) == (old self).pieces(name)
  }

  claim if @is_gone(level) { identical(self, old self) }
  claim if not @is_gone(level) {
    every cell, piece in layout.pieces { @pieces(level.name).has(Placed { cell, piece }) }
  }

  claim if not @is_gone(level) {
    every placed in @pieces(level.name) { layout.pieces.get(placed.cell) == placed.piece }
  }

  if @is_gone(level) { return }
  edit work = @work.get_or_insert(level.name, Work {})
  work.pieces = layout.pieces.map((cell, piece) => Placed { cell, piece })
}
