#!/usr/bin/env node
// Goes from a stray that's won to one of the same name, whose herd has to start far off. This uses
// the built game, since Stet's page tests don't see a herd that's still walking.
import assert from "node:assert/strict"
import { withTab } from "./browser.mjs"
import { choose, followSteps, goToStray, stray } from "./player.mjs"

const herdWidth = tab => tab.run(() => document.querySelector("g.herd").getBoundingClientRect().width)

// This runs in the page.
async function finishWalk() {
  await new Promise(requestAnimationFrame)
  for (const walk of document.querySelector("g.herd").getAnimations()) walk.finish()
}

await withTab(process.env.SITE, async tab => {
  await choose(tab, stray)
  await goToStray(tab, 42)
  const atStart = await herdWidth(tab)
  await followSteps(tab)
  await tab.click(".honk")
  await tab.run(finishWalk)
  assert.ok((await herdWidth(tab)) > 3 * atStart, "the herd of no. 42 didn't come")
  await goToStray(tab, 7)
  assert.ok((await herdWidth(tab)) < 1.5 * atStart, "the herd of no. 7 starts where that of no. 42 stood")
})
