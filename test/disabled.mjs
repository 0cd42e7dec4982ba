#!/usr/bin/env node
// Checks that Undo and Redo look disabled just when they are, with forced colors. It goes by
// pictures, since Chromium can leave a button in a color that its style no longer has.
import assert from "node:assert/strict"
import { withTab } from "./browser.mjs"
import { carve, choose, corythosaurus, passage, readButtons, start, velafrons } from "./screen.mjs"

// This runs in the page.
function themeColor(name) {
  const probe = document.head.appendChild(document.createElement("span"))
  probe.style.color = name
  return getComputedStyle(probe).color.match(/\d+/g).join()
}

// Gives a function that checks the screen against a list of which of Undo and Redo can be pressed.
async function watch(tab, where) {
  const allIn = color => ({ outline: color, icon: color, word: color })
  const enabled = allIn(await tab.run(themeColor, "ButtonText"))
  const disabled = allIn(await tab.run(themeColor, "GrayText"))
  assert.notDeepEqual(enabled, disabled)
  return async (when, pressable) => {
    const look = name => (pressable.includes(name) ? enabled : disabled)
    const expected = { Undo: look("Undo"), Redo: look("Redo"), "Start over": enabled }
    const found = await readButtons(tab, ".history button")
    assert.deepEqual(found, expected, `${where}, ${when}: ${JSON.stringify(found)}`)
  }
}

for (const theme of ["light", "dark"]) {
  for (const motion of ["no-preference", "reduce"]) {
    await withTab(process.env.SITE, async tab => {
      await start(tab, { theme, motion })
      const check = await watch(tab, `In the ${theme} theme with motion at "${motion}"`)
      await choose(tab, corythosaurus)
      await check("at the start", [])
      await carve(tab, passage)
      await check("after a drag", ["Undo"])
      await tab.press("H")
      await check("after a honk", ["Undo"])
      await tab.press("Ctrl+Z")
      await check("after Ctrl+Z", ["Redo"])
      await tab.press("Ctrl+Shift+Z")
      await check("after Ctrl+Shift+Z", ["Undo"])
      await choose(tab, velafrons)
      await check("in another dinosaur", [])
    })
  }

  await withTab(process.env.SITE, async tab => {
    await start(tab, { theme, motion: "no-preference", size: [390, 664] })
    await choose(tab, corythosaurus)
    for (const button of [".ask", ".show", ".do"]) await tab.click(button)
    const { Undo, Hint } = await readButtons(tab, ".undo, .ask")
    assert.deepEqual(Undo, Hint, `On a phone in the ${theme} theme, Undo isn't the color of Hint after Do it`)
  })
}
