import test_tabs { css, open_tab }
import ./player { drag_through, open_dinosaur }
import ./screen { chart, is_inside, says }

with test_tabs

test "the example in README.md plays as it says" {
  set_time_limit(2m)
  tab = open_tab("/")
  tab.click(css(".levels [role=tab]:nth-child(3)"))
  expect tab.texts(css(".story h2, .pitch.herd")) == ["Hypacrosaurus", "Herd 6 units · 280 Hz"]
  expect tab.texts(css(".hush + .name")) == ["×3"]

  drag_through(tab, [(1, 1), (2, 2), (3, 1), (3, 2), (2, 4), (1, 4)])
  expect chart(tab)[0] == "You 6 units · 280 Hz"
  tab.click("Honk!")
  expect says(tab) == "The herd is 33 paces away. The pitch is right. Now muffle ×3."

  drag_through(tab, [(1, 1), (1, 2), (1, 3)])
  expect chart(tab) == ["You 6 units · 280 Hz", "Dead ends: 6 ÷ 2 = 3"]
  tab.click("Honk!")
  expect says(tab) == "The herd knows you! That’s its call exactly."
}

test "each tab shows its dinosaur's crest, with its fossils" {
  tab = open_tab("/")
  expect tab.texts(css(".story h2")) == ["Hatchling"]
  expect tab.count(css(".cell")) == 7 and tab.count(css(".fossil .trunk")) == 5
  tab.click("Tsintaosaurus")
  expect tab.texts(css(".story h2")) == ["Tsintaosaurus"]
  expect tab.count(css(".cell")) == 19 and tab.count(css(".fossil .trunk")) == 4
}

test "the page fits a phone, and the crest keeps still when the verdict changes" {
  set_time_limit(3m)
  tab = open_tab("/")
  tab.resize(each(320, 390, 820), 900)
  tab.click("Cornusaurus")
  before = tab.bounding_box(css(".story")).height
  tab.click("Honk!")
  expect tab.bounding_box(css(".story")).height == before
  expect tab.bounding_box(css(".verdict p")).height <= tab.bounding_box(css(".verdict")).height
  expect not tab.overflows_horizontally(css("html"))
}

test "random play doesn't break the page" {
  set_time_limit(3m)
  tab = open_tab("/")
  expect tab.run_random_steps(60) succeeds
}

test "the herd can be seen on a phone that's held sideways" {
  tab = open_tab("/")
  tab.resize(844, 390)
  expect tab.bounding_box(css(".valley")).height >= 100.0
}

test "the herd has room, and a cell can be pressed, in a window of any shape" {
  set_time_limit(3m)
  tab = open_dinosaur(each("Parasaurolophus", "Cornusaurus"))

  // These widths are on either side of each change of layout.
  for width in [320, 700, 710, 890, 900, 1080, 1100, 1920] {
    for height in [320, 600, 1000] {
      tab.resize(width, height)
      expect tab.bounding_box(css(".valley")).height >= 100.0
      expect tab.bounding_box(css("#cell_0_0")).height >= 20.0
      expect not tab.overflows_horizontally(css("html"))
    }
  }
}

test "all nine pictures in the row of dinosaurs are whole" {
  set_time_limit(3m)
  tab = open_dinosaur(each("Hatchling", "Cornusaurus"))
  for width in [320, 710, 890, 896, 900, 915, 930, 960, 1080, 1090, 1920] {
    tab.resize(width, 700)
    row = tab.bounding_box(css(".levels"))
    pictures = tab.bounding_boxes(css(".levels svg"))
    expect pictures.size == 9 and pictures.all(picture => is_inside(picture, row))
    expect not tab.overflows_horizontally(css(".levels"))
    expect not tab.overflows_horizontally(css("html"))
  }
}
