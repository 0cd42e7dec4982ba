#!/usr/bin/env node
// Kills Chromium just after a herd is won, as a phone that's short of memory might, and checks that
// the work is still there. Stet's page tests can reload a tab, but can't kill the browser.
import assert from "node:assert/strict"
import { setTimeout as sleep } from "node:timers/promises"
import { withTab } from "./browser.mjs"
import { carve, passage } from "./player.mjs"

const count = (tab, selector) => tab.run(all => document.querySelectorAll(all).length, selector)
const work = async tab => ({
  passage: await count(tab, ".cell .trunk.passage"),
  wins: await count(tab, ".won"),
})

await withTab(process.env.SITE, async (tab, crash) => {
  await carve(tab, passage)
  await tab.click(".calls .honk")
  await sleep(3000)
  assert.deepEqual(await work(tab), { passage: 5, wins: 1 }, "the hatchling wasn't won")

  // What a crash took comes back a moment after the page opens.
  const reopened = await crash()
  for (let tries = 0; tries < 100 && !(await count(reopened, ".won")); tries++) await sleep(100)
  assert.deepEqual(await work(reopened), { passage: 5, wins: 1 }, "the crash lost work")
})
