#!/usr/bin/env node
// Scrolls and carves with a finger in the built game, in windows that are shorter than the dinosaur.
// Stet's page tests can't ask what a finger would land on at each point of the window.
import assert from "node:assert/strict"
import { withTab } from "./browser.mjs"
import { choose, goToStray, hatchling, stray, velafrons } from "./player.mjs"

const phones = [[640, 280], [568, 260], [568, 320], [667, 331], [703, 340]]

// The picture leaves the least room in the lowest windows. The rest have each of the other layouts.
const windows = [[320, 260], [390, 260], [480, 260], [704, 260], [704, 480], [320, 568], [704, 720]]

// A stray's number sets which way it leans. Those that don't lean leave the least room.
const strayNumbers = [1, 2, 3, 4]

const scrolled = tab => tab.run(() => scrollY)

function line(x, fromY, toY) {
  return Array.from({ length: 4 }, (_, step) => ({ x, y: fromY + ((toY - fromY) * step) / 3 }))
}

// This runs in the page, and leaves `finger` there for the checks.
function addFinger() {
  const size = 44

  function scrollsAt(x, y) {
    let element = document.elementFromPoint(x, y)
    while (element && /auto|manipulation|pan-y/.test(getComputedStyle(element).touchAction)) {
      if (element === document.documentElement) return true
      element = element.parentElement
    }

    return false
  }

  const offsets = [0.1, size - 0.1, 22, 11, 33]
  const isPatch = (x, y) => offsets.every(right => offsets.every(down => scrollsAt(x + right, y + down)))

  // The middle of a square that scrolls all over.
  function findPatch() {
    for (let x = innerWidth - size; x >= 0; x -= 4) {
      for (let y = innerHeight - size; y >= 0; y -= 4) {
        if (isPatch(x, y)) return { x: x + size / 2, y: y + size / 2 }
      }
    }
  }

  // A patch serves until it has scrolled out of the window, so the next place to try is there.
  function findStuckPlace() {
    for (let top = 0; top <= document.documentElement.scrollHeight - innerHeight; ) {
      scrollTo(0, top)
      const patch = findPatch()
      if (!patch) return top
      top += 1 + patch.y - size / 2
    }
  }

  // Each cell is tried at its middle, and round its rim.
  function findScrollingCell() {
    return [...document.querySelectorAll(".socket")].find(socket => {
      socket.scrollIntoView({ block: "center" })
      const { x, y, width, height } = socket.getBoundingClientRect()
      return [0, 0.5, 1].some(right =>
        [0.25, 0.5, 0.75].some(down => scrollsAt(x + width * right, y + height * down)),
      )
    })?.parentElement.id
  }

  const controls = () =>
    [...document.querySelectorAll("button, input, .cell")].filter(one => one.checkVisibility())

  // The controls that a tap could land on just now, by their places in the page's order.
  function inReach() {
    return controls().flatMap((control, at) => {
      const { x, y, width, height } = control.getBoundingClientRect()
      const hit = document.elementFromPoint(x + width / 2, y + height / 2)
      return control.contains(hit) || (control.disabled && hit?.contains(control)) ? [at] : []
    })
  }

  window.finger = { findPatch, findStuckPlace, findScrollingCell, controls, inReach }
}

async function checkFlick(tab) {
  await tab.resize(640, 280)
  await choose(tab, hatchling)
  await tab.slide(line(600, 205, 35), { rest: 0 })
  assert.ok((await scrolled(tab)) > 0, "the flick didn't move the page")

  // How far a flick coasts varies. From here the dinosaur's picture fills the window.
  for (const [fromY, toY] of [[205, 35], [35, 205]]) {
    await tab.scrollTo(240)
    await tab.slide(line(600, fromY, toY))
    assert.equal(Math.sign((await scrolled(tab)) - 240), Math.sign(fromY - toY), "the page is stuck")
  }
}

async function checkRoomToScroll(tab) {
  for (const size of [...phones, ...windows]) {
    await tab.resize(...size)
    const where = `${await tab.run(() => document.querySelector("h2").textContent)} at ${size.join("×")}`
    const top = await tab.run(() => finger.findStuckPlace())
    assert.equal(top, undefined, `${where} has no room to scroll, ${top} px down`)
  }

  const cell = await tab.run(() => finger.findScrollingCell())
  assert.equal(cell, undefined, `a drag from ${cell} would scroll`)
}

// Swipes to the foot of the page and back, and has to pass every control each way.
async function checkRoundTrip(tab, size, dinosaur) {
  await tab.resize(...size)
  await choose(tab, dinosaur)
  for (const distance of [-200, 200]) {
    const reached = new Set()
    for (let last; last !== (last = await scrolled(tab)); ) {
      for (const control of await tab.run(() => finger.inReach())) reached.add(control)
      const { x, y } = await tab.run(() => finger.findPatch())
      await tab.slide(line(x, y, y + distance))
    }

    const count = await tab.run(() => finger.controls().length)
    assert.equal(reached.size, count, `at ${size.join("×")}, swipes don't reach every control`)
  }
}

// A drag may also begin on the head, at the throat.
async function checkCarving(tab, size) {
  await tab.resize(...size)
  await choose(tab, velafrons)
  for (const first of [0, 1]) {
    const points = await tab.run(async () => {
      document.querySelector(".history > :last-child").click()
      await new Promise(requestAnimationFrame)
      document.querySelector("#cell_0_0").scrollIntoView({ block: "center" })
      const onScreen = document.querySelector(".board").getScreenCTM()
      return [[-1, 1], [0, 0], [1, -1], [3, -1], [4, 0], [6, 0]]
        .map(([x, y]) => new DOMPoint(30 * x, 52 * y).matrixTransform(onScreen))
        .map(({ x, y }) => ({ x, y }))
    })

    const before = await scrolled(tab)
    await tab.scrollTo(before)
    await tab.slide(points.slice(first))
    assert.equal(await scrolled(tab), before, "carving scrolled the page")
    assert.equal(await tab.run(() => document.querySelectorAll(".cell .trunk.passage").length), 5)
  }
}

await withTab(process.env.SITE, async tab => {
  await tab.prefer({ "prefers-reduced-motion": "reduce" })
  await tab.run(addFinger)
  for (let dinosaur = hatchling; dinosaur < stray; dinosaur++) {
    await choose(tab, dinosaur)
    await checkRoomToScroll(tab)
  }

  await choose(tab, stray)
  for (const number of strayNumbers) {
    await goToStray(tab, number)
    await checkRoomToScroll(tab)
  }

  await checkFlick(tab)
  for (const size of [...phones, [320, 260], [704, 260]]) {
    for (const dinosaur of [hatchling, stray]) await checkRoundTrip(tab, size, dinosaur)
    await checkCarving(tab, size)
  }
})
