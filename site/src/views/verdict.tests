import test_tabs { BrowserTab, css, open_tab }
import ../player { drag, solve }
import ../rules/answers
import ../rules/levels

with test_tabs

fn says(tab: BrowserTab) -> Text { tab.texts(css(".verdict p")).join("") }

test "the herd comes closer with each better honk, and says what's still wrong" {
  set_time_limit(2m)
  tab = open_tab("/")
  tab.click("Hypacrosaurus")
  expect tab.attribute(css("g.herd"), "style") == "translate: 385px 182px; scale: 0.24;"
  tab.click("Honk!")
  expect says(tab).starts_with("The herd is 100 paces away. That was just a puff.")

  drag(tab, 0, 0, "e e e")
  expect says(tab) == "The herd is 100 paces away. Your voice has changed, so honk again."
  tab.click("Honk!")
  expect says(tab) == "The herd is 50 paces away. Too high. Make the passage 2 units longer."
  expect tab.attribute(css("g.herd"), "style") == "translate: 300px 247px; scale: 0.62;"

  drag(tab, 0, 0, "ne se ne se")
  drag(tab, 1, -1, "ne")
  tab.click("Honk!")
  expect says(tab).ends_with("The pitch is right. Now muffle ×3, and let ×6 ring.")
  expect not tab.is_visible("Next dinosaur")

  drag(tab, 2, -2, "e")
  tab.click("Honk!")
  expect says(tab) == "The herd knows you! That’s its call exactly."
  expect tab.attribute(css("g.herd"), "style") == "translate: 215px 312px; scale: 1;"

  drag(tab, 4, 0, "ne se")
  tab.click("Honk!")
  expect says(tab) == "The herd is 43 paces away. Too deep. Make the passage 1 unit shorter."
}

test "every dinosaur can be won with the pointer" {
  set_time_limit(5m)
  tab = open_tab("/")
  for level in levels.all {
    solve(tab, level.name, answer: answers.to(level.name).size - 1)
    expect says(tab) == "The herd is 100 paces away. Honk to call it closer."
    tab.click("Honk!")
    expect says(tab).starts_with("The herd knows you!")
    expect says(tab).contains("All eight are home") == (level.name == "Parasaurolophus")
  }
}
