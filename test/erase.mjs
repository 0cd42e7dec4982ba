#!/usr/bin/env node
// Erases by a drag with the right button in the built game. Stet's page tests can only click that one.
import assert from "node:assert/strict"
import { withTab } from "./browser.mjs"
import { carve, choose, corythosaurus, erase, passage } from "./player.mjs"

// This runs in the page. It gives what each cell that has a piece says.
async function readPieces() {
  await new Promise(requestAnimationFrame)
  return [...document.querySelectorAll(".cell:has(.piece)")].map(cell => cell.ariaLabel)
}

const isFossil = piece => piece.includes("fossil")

await withTab(process.env.SITE, async tab => {
  await choose(tab, corythosaurus)
  await carve(tab, passage)
  const whole = await tab.run(readPieces)
  assert.equal(whole.filter(piece => piece.includes("passage")).length, 5)

  // The second of these cells has a fossil.
  await erase(tab, "0_0 2_0 3_-1 5_-1")
  const left = await tab.run(readPieces)
  assert.deepEqual(left.filter(isFossil), whole.filter(isFossil), "a fossil was erased or turned")
  assert.deepEqual(left.filter(piece => !isFossil(piece)), [
    "Row 2, cell 3: Bend, open right and lower left, loose",
    "Row 1, cell 5: Straight, open lower right and upper left, loose",
  ])

  await tab.click(".undo")
  assert.deepEqual(await tab.run(readPieces), whole, "one Undo didn't bring back the passage")
})
