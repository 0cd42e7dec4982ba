#!/usr/bin/env node
// Checks in pictures that the dead ends' numbers in the chart can be read whole.
import assert from "node:assert/strict"
import { isDeepStrictEqual } from "node:util"
import { withTab } from "./browser.mjs"
import { carve, choose, corythosaurus, passage } from "./player.mjs"
import { readPixels, readRestyled, start } from "./screen.mjs"

const faults = []

// This runs in the page. Each box is inside a number's disc, and has room for two digits.
async function findNumbers() {
  await new Promise(requestAnimationFrame)
  return [...document.querySelectorAll(".notch circle")].map(disc => {
    const { x, y, width } = disc.getBoundingClientRect()
    const box = { x: x + 0.14 * width, y: y + 0.23 * width, width: 0.72 * width, height: 0.54 * width }
    return { text: disc.parentElement.textContent, box }
  })
}

// Each number has to look just as it would with nothing but numbers in the chart. Gives their texts.
async function checkNumbers(tab, where) {
  const numbers = await tab.run(findNumbers)
  const boxes = numbers.map(({ box }) => box)
  const shown = await readPixels(tab, boxes)
  const alone = await readRestyled(tab, boxes, ".chart svg :not(g, .notch circle, .notch text) { visibility: hidden }")
  for (const [at, { text }] of numbers.entries()) {
    assert.ok(new Set(alone[at]).size > 1, `${where}, a "${text}" isn't drawn`)
    if (!isDeepStrictEqual(shown[at], alone[at])) faults.push(`${where}, the "${text}" of band ${at + 1} is covered`)
  }

  return numbers.map(({ text }) => text)
}

await withTab(process.env.SITE, async tab => {
  async function check(sum, numbers) {
    assert.deepEqual(await checkNumbers(tab, `At ${sum}`), numbers.split(" "))
    assert.equal(await tab.run(() => document.querySelector(".sums").textContent), `Dead ends: ${sum}`)
  }

  await start(tab, {})
  await choose(tab, corythosaurus)
  await carve(tab, passage)
  await carve(tab, "1_-1 0_-2 -1_-3 0_-4 2_-4 4_-4")
  await check("5 ÷ 5 = 1", "5 5 5 5")
  await carve(tab, "4_-4 2_-4")
  await check("5 ÷ 4 ≈ 1.3", "4 4 4")
  await tab.click(".undo")
  await carve(tab, "4_-4 5_-3")
  await check("5 ÷ 6 ≈ 0.8", "6 6 6 6 6")
})

// As a dead end grows to twice the passage, its bands sweep over every column, and past the pitch.
const deadEnd = "1_-1 0_-2 -1_-3 0_-4 2_-4 4_-4 5_-3 3_-3 1_-3 2_-2 4_-2".split(" ")

for (const theme of [undefined, "light", "dark"]) {
  await withTab(process.env.SITE, async tab => {
    await start(tab, { theme })
    await choose(tab, corythosaurus)
    await carve(tab, passage)
    for (let length = 1; length < deadEnd.length; length++) {
      await carve(tab, `${deadEnd[length - 1]} ${deadEnd[length]}`)
      const numbers = await checkNumbers(tab, `In ${theme ?? "ordinary"} colors`)
      assert.deepEqual(new Set(numbers), new Set([`${length}`]))
    }
  })
}

assert.ok(faults.length === 0, `${faults.length} faults:\n${faults.join("\n")}`)
