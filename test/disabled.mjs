#!/usr/bin/env node
// Checks that Undo and Redo look disabled just when they are, with forced colors. It goes by
// pictures, since Chromium can leave a button in a color that its style no longer has.
import assert from "node:assert/strict"
import { isDeepStrictEqual } from "node:util"
import { withTab } from "./browser.mjs"
import { carve, choose, corythosaurus, doStep, passage, stray, velafrons } from "./player.mjs"
import { readButtons, start } from "./screen.mjs"

const faults = []

// This runs in the page.
function themeColor(name) {
  const probe = document.head.appendChild(document.createElement("span"))
  probe.style.color = name
  return getComputedStyle(probe).color.match(/\d+/g).join()
}

// Gives a function that checks the screen against a list of which of Undo and Redo can be pressed.
async function watch(tab, where) {
  const allIn = color => ({ outline: color, icon: color, word: color })
  const enabled = allIn(await tab.run(themeColor, "ButtonText"))
  const disabled = allIn(await tab.run(themeColor, "GrayText"))
  assert.notDeepEqual(enabled, disabled)
  return async (when, pressable) => {
    const look = name => (pressable.includes(name) ? enabled : disabled)
    const expected = { Undo: look("Undo"), Redo: look("Redo"), "Start over": enabled }
    const found = await readButtons(tab, ".history button")
    if (!isDeepStrictEqual(found, expected)) faults.push(`${where}, ${when}: ${JSON.stringify(found)}`)
  }
}

const redo = ".history button:nth-child(2)"
const startOver = ".history button:nth-child(3)"

async function carveInOtherTab(tab) {
  await tab.inOtherTab(other => carve(other, "2_-2 4_-2"))
  await tab.run(async () => {
    while (!document.querySelector(".undo").disabled) await new Promise(requestAnimationFrame)
  })
}

// Each way to change what can be pressed. Together they go from each of the four states to another,
// and leave the pointer and the focus both on a button that changes and away from it.
const causes = [
  ["a drag", tab => carve(tab, passage), ["Undo"]],
  ["a tap", tab => carve(tab, "2_0"), ["Undo"]],
  ["a press of Undo", tab => tab.click(".undo"), ["Undo", "Redo"]],
  ["a second press of Undo", tab => tab.click(".undo"), ["Redo"]],
  ["a press of Redo", tab => tab.click(redo), ["Undo", "Redo"]],
  ["Ctrl+Shift+Z with the pointer on Redo", tab => tab.press("Ctrl+Shift+Z"), ["Undo"]],
  ["Ctrl+Z with the pointer on Redo", tab => tab.press("Ctrl+Z"), ["Undo", "Redo"]],
  ["Start over", tab => tab.click(startOver), ["Undo"]],
  ["Ctrl+Z", tab => tab.press("Ctrl+Z"), ["Undo", "Redo"]],
  ["a change in another tab", carveInOtherTab, []],
  ["Do it", doStep, ["Undo"]],
  ["undoing the step", tab => tab.press("Ctrl+Z"), ["Redo"]],
  ["a change of dinosaur", tab => choose(tab, stray), []],
  ["a stray's step", doStep, ["Undo"]],
  ["undoing that", tab => tab.click(".undo"), ["Redo"]],
  ["Next", tab => tab.click(".next"), []],
]

for (const theme of ["light", "dark"]) {
  for (const motion of ["no-preference", "reduce"]) {
    await withTab(process.env.SITE, async tab => {
      await start(tab, { theme, motion })
      const check = await watch(tab, `In the ${theme} theme with motion at "${motion}"`)
      await choose(tab, corythosaurus)
      await check("at the start", [])
      await carve(tab, passage)
      await check("after a drag", ["Undo"])
      await tab.press("H")
      await check("after a honk", ["Undo"])
      await tab.press("Ctrl+Z")
      await check("after Ctrl+Z", ["Redo"])
      await tab.press("Ctrl+Shift+Z")
      await check("after Ctrl+Shift+Z", ["Undo"])
      await choose(tab, velafrons)
      await check("in another dinosaur", [])
    })
  }

  await withTab(process.env.SITE, async tab => {
    await start(tab, { theme, motion: "no-preference", size: [390, 664] })
    await choose(tab, corythosaurus)
    await doStep(tab)
    const { Undo, Hint } = await readButtons(tab, ".undo, .ask")
    if (!isDeepStrictEqual(Undo, Hint)) faults.push(`On a phone in the ${theme} theme, Undo isn't the color of Hint`)
  })

  await withTab(process.env.SITE, async tab => {
    await start(tab, { theme, motion: "no-preference" })
    const check = await watch(tab, `In the ${theme} theme`)
    await choose(tab, corythosaurus)
    for (const [name, cause, pressable] of causes) {
      await cause(tab)
      await check(`after ${name}`, pressable)
    }
  })
}

assert.ok(faults.length === 0, `${faults.length} faults:\n${faults.join("\n")}`)
