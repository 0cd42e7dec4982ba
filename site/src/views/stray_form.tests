import test_tabs { css, open_tab, role }
import ../player { go_to, open_dinosaur, turn_fossil }
import ../screen { cells, says, stray_on_show, unheard }

with test_tabs

const refusal = "Enter a number from 1 to 9999"

test "the field is there just while a stray is on show" {
  tab = open_dinosaur("Cornusaurus")
  expect tab.is_visible(role(:field, "Stray number")) and tab.is_visible(role(:button, "Go"))
  tab.click("Parasaurolophus")
  expect not tab.is_visible("Stray number") and not tab.is_visible("Go")
}

test "anything but a number from 1 to 9999 is refused aloud, and nothing else changes" {
  set_time_limit(2m)
  tab = open_dinosaur("Cornusaurus")
  turn_fossil(tab)
  (before, saved) = (cells(tab), tab.stored(:unsent, "progress"))
  for typed in ["", "0", "10000", "-3", "2.5", "1e2", "4 2", "him"] {
    go_to(tab, typed)
    expect tab.texts(css(".stray-form [role=alert]")) == [refusal]
    expect tab.attribute(role(:field, "Stray number"), "aria-invalid") == "true"
    expect stray_on_show(tab).starts_with("Stray no. 1:") and not tab.is_visible(role(:dialog))
    expect tab.stored(:unsent, "progress") == saved and tab.is_enabled("Undo")
    go_to(tab, "1")
    expect not tab.is_visible(refusal)
  }

  expect cells(tab) == before
}

test "typing in the field sets off no shortcut" {
  set_time_limit(2m)
  tab = open_dinosaur("Cornusaurus")
  turn_fossil(tab)
  turn_fossil(tab)
  tab.click("Undo")
  before = cells(tab)
  for key in ["h", "i", "m", "t", "l"] { tab.press_in("Stray number", key) }
  expect tab.value("Stray number") == "himtl"
  for key in ["ctrl+z", "ctrl+shift+z"] {
    tab.press(key)
    expect cells(tab) == before
  }

  expect says(tab) == unheard and tab.attribute("Mute", "aria-pressed") == "false"
  expect tab.attribute("Carve", "aria-pressed") == "true"
}

test "the guide explains the field" {
  tab = open_tab("/")
  tab.click("How to play")
  expect tab.has_text(role(:dialog), "Type a Stray number from 1 to 9999 and press Go")
}
