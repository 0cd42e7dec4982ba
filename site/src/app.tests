import test_tabs { css, open_tab }

with test_tabs

test "each tab shows its dinosaur's crest, with its fossils" {
  tab = open_tab("/")
  expect tab.texts(css(".story h2")) == ["Hatchling"]
  expect tab.count(css(".cell")) == 7 and tab.count(css(".fossil .trunk")) == 5
  tab.click("Tsintaosaurus")
  expect tab.texts(css(".story h2")) == ["Tsintaosaurus"]
  expect tab.count(css(".cell")) == 19 and tab.count(css(".fossil .trunk")) == 4
}
