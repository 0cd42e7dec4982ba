// What a reload keeps, and saves that are old, damaged or can't be written.
import test_tabs { css, open_blank_tab, open_tab, role }
import ../player { ask_for_step, drag, solve }
import ../screen { tubes }

with test_tabs

test "a reload keeps the dinosaur, its pieces, and which herds were won" {
  tab = open_tab("/")
  solve(tab, "Hatchling")
  expect tab.count(css(".won")) == 0
  tab.click("Honk!")
  tab.click("Next dinosaur")
  drag(tab, 0, 0, "e e e")
  tab.click("Honk!")
  tab.reload()
  expect tab.texts(css(".story h2")) == ["Velafrons"] and tubes(tab, "passage") == 4
  expect tab.count(css(".won")) == 1
  tab.click("Hatchling (reunited)")
  expect tubes(tab, "passage") == 5
}

test "play goes on from an earlier version's save, which doesn't come back over newer work" {
  set_time_limit(2m)
  bend = `{"cell":{"x":2,"y":0},"piece":{"shape":"bend"}}`
  work = `"Hatchling":{"is_won":true},"Velafrons":{"pieces":[` + bend + `]}`
  older = `{"last_open":1,"stray_number":2,"work":{` + work + `}}`
  tab = open_blank_tab()
  tab.store(:local, "progress", older)
  tab.visit("/")
  expect tab.texts(css(".story h2")) == ["Velafrons"] and tubes(tab, "loose") == 1
  tab.click("Start over")
  tab.reload()
  expect tab.texts(css(".story h2")) == ["Velafrons"] and tubes(tab, "loose") == 0
  expect tab.is_visible("Hatchling (reunited)") and tab.is_visible("Bombotitan")
  expect tab.stored(:local, "progress") == older
}

test "a win from an earlier version is unaided" {
  tab = open_tab("/")
  tab.store(each(:local, :unsent), "progress", `{"work":{"Hatchling":{"is_won":true}}}`)
  tab.reload()
  ask_for_step(tab)
  expect tab.is_visible(role(:tab, "Hatchling (reunited)"))
}

test "saved nonsense can't put a piece outside the crest or change a fossil" {
  outside = `{"cell":{"x":-2,"y":0},"piece":{"shape":"bend"}}`
  on_fossil = `{"cell":{"x":0,"y":0},"piece":{"shape":"dead_end"}}`
  inside = `{"cell":{"x":2,"y":0},"piece":{"shape":"bend"}}`
  tab = open_tab("/")
  tab.store(
    :unsent,
    "progress",
    `{"last_open":99,"work":{"Hatchling":{"pieces":[` + "{outside},{on_fossil},{inside}" + `]}}}`,
  )
  tab.reload()
  expect tab.count(css(".cell .trunk")) == 6 and tab.count(css(".cell .bulb")) == 0
}

test "the game can be played when nothing can be saved" {
  tab = open_tab("/")
  tab.set_storage_full(true)
  solve(tab, "Hypacrosaurus")
  expect tubes(tab, "passage") == 6 and tubes(tab, "branch") == 2
}
