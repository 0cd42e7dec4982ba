// What a player sees, for the page's tests.
import test_tabs { BoundingBox, BrowserTab, css }

// What the page says before the first honk.
pub const unheard = "The herd is 100 paces away. Honk to call it closer."

// The herd's advice, or the hint that has taken its place.
pub fn says(tab: BrowserTab) -> Text { tab.texts(css(".verdict [role=status]"))[0] }

// The target for a cell, by its row from the bottom and its place from the left.
pub fn cell_at(row: Int, place: Int) -> Text { css("[aria-label^='Row {row}, cell {place}:']") }

// What each cell says that it holds, from the top row down.
pub fn cells(tab: BrowserTab) -> List<Text> {
  count = tab.count(css(".cell"))
  List.filled_by(count, at => tab.name_of(css(".cell:nth-child({at + 1} of .cell)")))
}

// How many of the crest's pieces are drawn as "passage", "branch", "blocked" or "loose".
pub fn tubes(tab: BrowserTab, role: Str) -> Int { tab.count(css(".cell .trunk.{role}")) }

// As in "You 7 units · 240 Hz", and then the line about dead ends.
pub fn chart(tab: BrowserTab) -> List<Text> { tab.texts(css(".pitch.you, .sums")) }

// As in "Stray no. 2: Bombotitan, 10 units, ×2 ×6".
pub fn stray_on_show(tab: BrowserTab) -> Text {
  number = tab.texts(css(".story > p"))[0].cut(',').0
  name = tab.texts(css(".story h2"))[0]
  muffled = tab.texts(css(".hush + .name")).join(" ")
  "{number}: {name}, {tab.count(css(".herd i"))} units, {muffled}"
}

pub fn is_inside(inner: BoundingBox, outer: BoundingBox) -> Bool {
  outer.x <= inner.x
    and outer.y <= inner.y
    and inner.x + inner.width <= outer.x + outer.width
    and inner.y + inner.height <= outer.y + outer.height
}

// How many cells a hint has marked as good.
pub fn marks(tab: BrowserTab) -> Int { tab.count(css(".cell .mark")) }
