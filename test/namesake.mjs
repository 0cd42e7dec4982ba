#!/usr/bin/env node
// Goes from a stray that's won to one of the same name, whose herd has to start far off. This uses
// the built game, since Stet's page tests don't see a herd that's still walking.
import assert from "node:assert/strict"
import { withTab } from "./browser.mjs"

// Gives the herd's width at the start, once it has come, and just after Go.
async function winAndGoTo(number) {
  const find = selector => document.querySelector(selector)
  const frame = () => new Promise(requestAnimationFrame)
  const width = () => find("g.herd").getBoundingClientRect().width
  const atStart = width()
  for (let button = ".ask"; find(button); button = ".show, .do") {
    find(button).click()
    await frame()
  }

  find(".honk").click()
  await frame()
  for (const walk of find("g.herd").getAnimations()) walk.finish()
  const arrived = width()
  find("input").value = number
  find("input").dispatchEvent(new Event("input", { bubbles: true }))
  find(".stray-form button").click()
  while (!find(".story > p").textContent.startsWith(`Stray no. ${number},`)) await frame()
  return { atStart, arrived, afterGo: width() }
}

await withTab(process.env.SITE, async tab => {
  await tab.run(save => localStorage.setItem("progress", save), `{"last_open":8,"stray_number":42}`)
  await tab.reload()
  const { atStart, arrived, afterGo } = await tab.run(winAndGoTo, 7)
  assert.ok(arrived > 3 * atStart, "the herd of no. 42 didn't come")
  assert.ok(afterGo < 1.5 * atStart, "the herd of no. 7 starts where that of no. 42 stood")
})
