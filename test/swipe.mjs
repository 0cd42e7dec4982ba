#!/usr/bin/env node
// Scrolls the built game with a finger, in a phone's window that's shorter than the dinosaur.
import assert from "node:assert/strict"
import { withTab } from "./browser.mjs"

const scrolled = tab => tab.run(() => scrollY)

function line(x, fromY, toY) {
  return Array.from({ length: 6 }, (_, step) => ({ x, y: fromY + ((toY - fromY) * step) / 5 }))
}

await withTab(process.env.SITE, async tab => {
  await tab.resize(640, 280)
  await tab.slide(line(600, 205, 35), { rest: 0 })
  assert.ok((await scrolled(tab)) > 0, "the flick didn't move the page")

  // How far a flick coasts varies. From here the dinosaur's picture fills the window.
  for (const [fromY, toY] of [[205, 35], [35, 205]]) {
    await tab.run(() => scrollTo(0, 240))
    await tab.slide(line(600, fromY, toY))
    assert.equal(Math.sign((await scrolled(tab)) - 240), Math.sign(fromY - toY), "the page is stuck")
  }
})
