// The dinosaurs, in the order that they teach the game. The animals are real, and the calls are
// invented.
import ./crest { Crest }
import ./voice { Voice }

// Strays share their names, so it takes the number to tell them apart.
pub data Level { key name: Text, story: Text, crest: Crest, call: Voice, stray_number: u32? = none }

pub const all: List<Level> = [
  Level {
    name: "Hatchling",
    story: "Your herd will only come for its own call. Tap the tubes in your crest to turn them, until they join throat to nostril.",
    call: Voice { length: 5 },
    crest: Crest.from_picture("""
        B S B
       S . . S
      T
      """),
  },
  Level {
    name: "Velafrons",
    story: "The “sailed forehead” of Mexico. Drag from the throat to carve a passage. The longer it winds, the deeper it sounds.",
    call: Voice { length: 8 },
    crest: Crest.from_picture("""
           . .
        . . . .
       . . . .
      T
      """),
  },
  Level {
    name: "Hypacrosaurus",
    story: "This herd muffles its ×3 overtone. That takes a dead end a third as long as the passage, so drag one out of its side.",
    call: Voice { length: 6, muffled: Set.of([3]) },
    crest: Crest.from_picture("""
         . .
      . . . .
       . . . .
      T
      """),
  },
  Level {
    name: "Corythosaurus",
    story: "The “helmet lizard” muffles two overtones. The pieces set in stone are fossils, which turn but won’t come out.",
    call: Voice { length: 12, muffled: Set.of([4, 6]) },
    crest: Crest.from_picture("""
         . . .
        . . . .
       . . . . H
      . . . . . .
       . . S . .
        T
      """),
  },
  Level {
    name: "Tsintaosaurus",
    story: "Once drawn as a unicorn, from a broken crest. One long dead end can muffle two overtones at once.",
    call: Voice { length: 10, muffled: Set.of([2, 6]) },
    crest: Crest.from_picture("""
        . D .
       . . H .
        . . .
         S .
        . S .
       . . . .
      T
      """),
  },
  Level {
    name: "Lambeosaurus",
    story: "A hatchet in front and a prong behind. Thirteen won’t divide evenly, but within a third is near enough.",
    call: Voice { length: 13, muffled: Set.of([3, 4]) },
    crest: Crest.from_picture("""
                 . . .
                . . D .
               . . . H
      . . . . . S . .
           H . . B .
            T
      """),
  },
  Level {
    name: "Olorotitan",
    story: "The “giant swan” of the Amur River has a fan that’s full of fossils. You needn’t use them all.",
    call: Voice { length: 14, muffled: Set.of([2, 5, 7]) },
    crest: Crest.from_picture("""
         . H . .
      . . . . B .
       D . S . S B
        . . B . B .
             . . . .
            T
      """),
  },
  Level {
    name: "Parasaurolophus",
    story: "The real one’s airway ran to the tip of its crest and back, like a trombone. You’ll need nearly every cell.",
    call: Voice { length: 20, muffled: Set.of([5, 7]) },
    crest: Crest.from_picture("""
      . D .
       . H . . .
        . B . . . .
             B S . . B
                . . B . .
                   . . H .
                  T
      """),
  },
]
