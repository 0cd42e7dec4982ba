// What a phone shows without scrolling.
import test_tabs { BoundingBox, BrowserTab, becomes_true, css, open_tab, wait }
import ./player { ask_for_step, drag, go_to, solve }
import ./screen { is_inside }

with test_tabs

const sizes = [(390, 664), (390, 800), (844, 390)]

// How wide a cell was before there were hints, upright and then sideways.
const cell_widths: List<(Str, F64, F64)> = [
  ("Hatchling", 36.5, 42.5),
  ("Velafrons", 36.5, 42.5),
  ("Hypacrosaurus", 36.5, 42.5),
  ("Corythosaurus", 35.2, 33.9),
  ("Tsintaosaurus", 32.6, 30.7),
  ("Lambeosaurus", 29.1, 33.9),
  ("Olorotitan", 29.1, 31.7),
  ("Parasaurolophus", 23.1, 30.0),
  ("Cornusaurus", 33.5, 36.0),
]

fn expect_words_to_fit(tab: BrowserTab) {
  parts = tab.bounding_boxes(css(".verdict > *"))
  expect parts.all(part => is_inside(part, tab.bounding_box(css(".verdict"))))
  expect_apart(parts)
}

fn expect_apart(boxes: [BoundingBox]) {
  for at, box in boxes { expect not boxes[..at].any(other => other.overlaps(box)) }
}

// The header is at the top only if the page hasn't scrolled.
fn expect_all_in_view(tab: BrowserTab, width: Int, height: Int) {
  window = BoundingBox { x: 0.0, y: 0.0, width: F64(width), height: F64(height) }
  parts = ["header", ".board .crest", "g.herd", ".verdict", ".pitch.herd", ".pitch.you"]
  boxes =
    (parts.map(part => css(part)) + ["Honk!", "Hint", "Undo"]).map(part => tab.bounding_box(part))
  for box in boxes { expect box.width > 0.0 and is_inside(box, window) }
  expect_apart(boxes)
  expect_words_to_fit(tab)
}

test "a phone shows all that's needed for play at once, with advice, a hint or a step" {
  set_time_limit(5m)
  (width, height) = sizes[each(0..3)]
  tab = open_tab("/")
  tab.resize(width, height)
  for (name, upright, sideways) in cell_widths {
    tab.click(name)
    crest = tab.bounding_box(css(".board"))
    expect_all_in_view(tab, width, height)
    for control in ["Hint", "Show me a step"] {
      tab.click(control)
      expect_all_in_view(tab, width, height)
      expect tab.bounding_box(css(".board")) == crest
    }

    expect tab.is_visible("Do it")
    cell = tab.bounding_box(css("#cell_0_0 .socket"))
    expect cell.width >= if width < height { upright } else { sideways }
  }
}

test "a herd that has arrived covers nothing, and isn't covered" {
  set_time_limit(3m)
  (width, height) = sizes[each(0..3)]
  tab = open_tab("/")
  tab.set_reduced_motion(true)
  tab.resize(width, height)
  for name in ["Tsintaosaurus", "Parasaurolophus"] {
    solve(tab, name)
    tab.click("Honk!")
    wait(4s)
    expect tab.is_visible("The herd knows you!")
    expect_all_in_view(tab, width, height)
  }
}

test "every step's words fit beside Do it and Next" {
  set_time_limit(3m)
  (width, height) = each((320, 568), (390, 664), (844, 390))
  tab = open_tab("/")
  tab.resize(width, height)
  tab.click("Cornusaurus")
  drag(tab, 0, 0, "ne e se e")
  ask_for_step(tab)
  while tab.is_visible("Do it") {
    expect_words_to_fit(tab)
    tab.click("Do it")
  }
}

test "Hint comes back from the tools to where the hint can be read" {
  set_time_limit(2m)
  (width, height) = sizes[each(0..3)]
  tab = open_tab("/")
  tab.resize(width, height)
  tab.scroll_by(css(".pitches"), 0.0, 150.0)
  expect becomes_true(2s, () => tab.bounding_box(css("header")).y < 0.0)
  tab.click("Hint")
  expect_all_in_view(tab, width, height)
}

test "a short screen still has the story, and every control" {
  set_time_limit(2m)
  (width, height) = sizes[each(0..3)]
  tab = open_tab("/")
  tab.resize(width, height)
  tab.click("Velafrons")
  expect tab.texts(css("h2")) == ["Velafrons"]
  drag(tab, 0, 0, "e")
  for control in ["Undo", "Redo", "Erase", "Hear the herd", "Start over", "Mute", "How to play"] {
    tab.click(control)
  }

  expect tab.is_visible("Back to the valley")
}

test "the stray's field and its message can be scrolled to, and Go comes back to the crest" {
  set_time_limit(2m)
  (width, height) = sizes[each(0..3)]
  window = BoundingBox { x: 0.0, y: 0.0, width: F64(width), height: F64(height) }
  tab = open_tab("/")
  tab.resize(width, height)
  tab.click("Cornusaurus")
  go_to(tab, "0")
  expect tab.is_visible("Enter a number from 1 to 9999")
  boxes = ["Stray number", "Go", css("#refusal")].map(part => tab.bounding_box(part))
  expect boxes.all(box => is_inside(box, window))
  expect_apart(boxes)
  go_to(tab, "42")
  expect tab.texts(css("h2")) == ["Tubatitan"]
  expect_all_in_view(tab, width, height)

  tab.click(css("#cell_0_0"))
  go_to(tab, "9999")
  tab.click("Leave it")
  expect tab.texts(css("h2")) == ["Trombarhinus"]
  expect_all_in_view(tab, width, height)
}

test "the field keeps its text and the focus when a keyboard shortens the window" {
  set_time_limit(2m)
  tab = open_tab("/")
  tab.resize(390, 800)
  tab.click("Cornusaurus")
  tab.type("Stray number", "4")
  tab.resize(390, 450)
  tab.press("2")
  tab.press("enter")
  expect tab.texts(css("h2")) == ["Tubatitan"]
}
