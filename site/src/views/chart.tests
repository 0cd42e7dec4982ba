import test_tabs { css, open_tab, role }
import ../player { drag, open_dinosaur, solve }

with test_tabs

test "a blocked crest shows only what the herd wants" {
  tab = open_dinosaur("Olorotitan")
  expect tab.texts(css(".pitch"))
    == ["Herd 14 units · 120 Hz", "You No air reaches the nostril yet"]
  expect tab.texts(css(".hush + .name")) == ["×2", "×5", "×7"]
  expect tab.count(css(".herd i")) == 14 and tab.count(css(".you i, .band, .notch, .wrong")) == 0
}

test "a wrong honk shows its pitch, and the overtones that are wrong either way" {
  tab = open_dinosaur("Hypacrosaurus")
  drag(tab, 0, 0, "ne se e e")
  drag(tab, 4, 0, "ne")
  expect tab.texts(css(".pitch")) == ["Herd 6 units · 280 Hz", "You 5 units · 336 Hz"]
  expect tab.count(css(".you i")) == 5
  expect tab.texts(css(".wrong .name")) == ["×3", "×5"]
  expect tab.is_visible(role(:img, "×3: muffled for the herd, ringing for you"))

  // A muffled bar has 0.03 ÷ √multiple of the full 72, and an outline is 2 taller.
  expect tab.attribute(css("[aria-label^='×5'] .yours"), "style") == "transform: scaleY(0.013);"
  expect tab.attribute(css("[aria-label^='×3'] .wanted"), "d") == "M -13 0 v -3.2 h 26 V 0"
}

test "each dead end has its sum, and a band at each note that it swallows" {
  tab = open_tab("/")
  solve(tab, "Olorotitan")
  expect tab.texts(css(".sums")) == ["Dead ends: 14 ÷ 6 ≈ 2.3, 14 ÷ 3 ≈ 4.7"]
  expect tab.texts(css(".notch")) == ["6", "6", "3"] and tab.count(css(".wrong")) == 0
  expect tab.attribute(css(".notch:nth-child(2)"), "transform") == "translate(336 0)"
  expect tab.attribute(css("[aria-label^='×7']"), "transform") == "translate(336 80)"
}

test "a dead end as long as the passage has its bands and numbers at the pitch, ×3, ×5 and ×7" {
  tab = open_dinosaur("Corythosaurus")
  drag(tab, 0, 0, "ne e e se")
  drag(tab, 1, -1, "nw nw ne e e")
  expect tab.texts(css(".notch")) == ["5", "5", "5", "5"] and tab.count(css(".band")) == 4
  for index, name in ["pitch", "×3", "×5", "×7"] {
    x = [48, 144, 240, 336][index]
    expect tab.attribute(css("[aria-label^='{name}']"), "transform") == "translate({x} 80)"
    expect tab.count(css(":is(.band, .notch)[transform='translate({x} 0)']")) == 2
  }
}

test "the line under the chart gives the rule only where it's needed, and then the sum" {
  tab = open_tab("/")
  expect tab.texts(css(".sums")) == ["This herd lets every overtone ring"]
  tab.click("Hypacrosaurus")
  expect tab.texts(css(".sums")) == ["Passage ÷ dead end = the overtone that it muffles"]
  solve(tab, "Hypacrosaurus")
  expect tab.texts(css(".sums")) == ["Dead ends: 6 ÷ 2 = 3"]
}
