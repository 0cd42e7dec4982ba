import test_tabs { BrowserTab, css, open_tab }
import ../player { drag, open_dinosaur, solve }
import ../rules/answers
import ../rules/levels
import ../screen { says, unheard }

with test_tabs

const signs_of_a_win = ".verdict.accepted, .verdict button, .herd.glad, .won"

// The herd comes in from the upper right, and grows.
data Stand { x: F64, y: F64, scale: F64 }

fn herd_stand(tab: BrowserTab) -> Stand {
  style = tab.attribute(css("g.herd"), "style") else panic("the herd has a style")
  numbers =
    style.replace("px", "").replace(";", "").words().list().filter_map(word => word.to_float())
  [x, y, scale] = numbers else panic("can't read {style}")
  Stand { x, y, scale }
}

test "the herd comes closer with each better honk, and says what's still wrong" {
  set_time_limit(2m)
  tab = open_dinosaur("Hypacrosaurus")
  expect tab.attribute(css("g.herd"), "style") == "translate: 385px 182px; scale: 0.24;"
  tab.click("Honk!")
  expect says(tab).starts_with("The herd is 100 paces away. That was just a puff.")

  drag(tab, 0, 0, "e e e")
  expect says(tab) == "The herd is 100 paces away. Your voice has changed, so honk again."
  tab.click("Honk!")
  expect says(tab) == "The herd is 50 paces away. Too high. Make the passage 2 units longer."
  expect tab.attribute(css("g.herd"), "style") == "translate: 300px 247px; scale: 0.62;"

  drag(tab, 0, 0, "ne se ne se")
  drag(tab, 1, -1, "ne")
  tab.click("Honk!")
  expect says(tab).ends_with("The pitch is right. Now muffle ×3, and let ×6 ring.")
  expect not tab.is_visible("Next dinosaur")

  drag(tab, 2, -2, "e")
  tab.click("Honk!")
  expect says(tab) == "The herd knows you! That’s its call exactly."
  expect tab.attribute(css("g.herd"), "style") == "translate: 215px 312px; scale: 1;"

  drag(tab, 4, 0, "ne se")
  tab.click("Honk!")
  expect says(tab) == "The herd is 43 paces away. Too deep. Make the passage 1 unit shorter."
}

test "every dinosaur can be won with the pointer" {
  set_time_limit(5m)
  tab = open_tab("/")
  for level in levels.all {
    solve(tab, level.name, answer: answers.to(level.name).size - 1)
    expect says(tab) == unheard
    tab.click("Honk!")
    expect says(tab).starts_with("The herd knows you!")
    expect says(tab).contains("All eight are home") == (level.name == "Parasaurolophus")
  }
}

test "a near miss isn't accepted, celebrated or saved as won" {
  set_time_limit(2m)
  (name, passage, forks, verdict) = each(
    (
      "Velafrons",
      "ne se ne se ne se",
      [],
      "20 paces away. Too high. Make the passage 1 unit longer.",
    ),
    (
      "Velafrons",
      "ne se ne se ne ne se sw",
      [],
      "20 paces away. Too deep. Make the passage 1 unit shorter.",
    ),
    (
      "Hypacrosaurus",
      "ne se ne se e",
      List<(Int, Int, Str)>(),
      "33 paces away. The pitch is right. Now muffle ×3.",
    ),
    (
      "Hypacrosaurus",
      "ne se ne se e",
      [(1, -1, "ne e"), (0, 0, "nw")],
      "33 paces away. The pitch is right. Now let ×6 ring.",
    ),
  )

  tab = open_tab("/")
  tab.click(name)
  drag(tab, 0, 0, passage)
  for (x, y, moves) in forks { drag(tab, x, y, moves) }
  expect tab.count(css(".honk.ready")) == 0
  tab.click("Honk!")
  expect says(tab) == "The herd is {verdict}"
  expect tab.count(css(signs_of_a_win)) == 0
  tab.reload()
  expect tab.count(css(signs_of_a_win)) == 0
}

test "a match wins that herd alone, and a wrong honk later sends it off but keeps the win" {
  set_time_limit(2m)
  tab = open_tab("/")
  solve(tab, "Hypacrosaurus")
  expect tab.count(css(".honk.ready")) == 1 and tab.count(css(signs_of_a_win)) == 0
  tab.click("Honk!")
  expect tab.count(css(signs_of_a_win)) == 4 and tab.count(css(".honk.ready")) == 0
  drag(tab, 0, 0, "nw")
  tab.click("Honk!")
  expect says(tab) == "The herd is 33 paces away. The pitch is right. Now let ×6 ring."
  expect tab.count(css(signs_of_a_win)) == 1
  tab.click("Hatchling")
  tab.click("Hypacrosaurus (reunited)")
  expect says(tab) == unheard
  tab.reload()
  expect tab.count(css(".won")) == 1 and tab.is_visible("Hypacrosaurus (reunited)")
}

test "even a distant herd is seen and said to be closer for each fault that's mended" {
  set_time_limit(2m)
  tab = open_dinosaur("Parasaurolophus")
  var before = herd_stand(tab)
  for (passage, branch, paces) in [
    ("e ne se ne se", some("nw w"), "83.3"),
    ("e ne e se", some("nw w"), "82.6"),
    ("e ne se ne se", none, "81.8"),
    ("e ne e se", some("nw"), "81.0"),
  ] {
    tab.click("Start over")
    drag(tab, 0, 0, passage)
    if branch is some(moves) { drag(tab, 0, 0, moves) }
    tab.click("Honk!")
    expect says(tab).starts_with("The herd is {paces} paces away.")
    expect tab.name_of(css(".valley")) == "The herd, {paces} paces away"
    now = herd_stand(tab)
    expect now.x < before.x and now.y > before.y and now.scale > before.scale
    before = now
  }
}
