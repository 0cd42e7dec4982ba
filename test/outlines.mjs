#!/usr/bin/env node
// Checks in pictures that buttons have outlines when colors are forced, which takes away their fills.
import assert from "node:assert/strict"
import { isDeepStrictEqual } from "node:util"
import { withTab } from "./browser.mjs"
import { choose, corythosaurus, goToStray, pictureAt, stray } from "./player.mjs"
import { commonest, contrast, readButtons, readPixels, start } from "./screen.mjs"

const faults = []

// This runs in the page.
async function findShown(selector) {
  await new Promise(requestAnimationFrame)
  const shown = [...document.querySelectorAll(selector)].filter(element => element.checkVisibility())
  return shown.map(element => ({
    name: element.textContent || element.ariaLabel,
    ...element.getBoundingClientRect().toJSON(),
  }))
}

// The middle of each side has to stand out from the button's face.
async function checkOutlines(tab, where, selector) {
  const buttons = await tab.run(findShown, selector)
  assert.ok(buttons.length > 0, `nothing matches ${selector}`)
  const boxes = buttons.flatMap(({ x, y, width, height }) => [
    { x, y, width, height },
    ...[y, y + height - 2].map(edge => ({ x: x + width / 2, y: edge, width: 1, height: 2 })),
    ...[x, x + width - 2].map(edge => ({ x: edge, y: y + height / 2, width: 2, height: 1 })),
  ])
  const pixels = await readPixels(tab, boxes)
  for (const { name } of buttons) {
    const [whole, ...sides] = pixels.splice(0, 5)
    const face = commonest(whole)
    const least = Math.min(...sides.map(side => Math.max(...side.map(color => contrast(color, face)))))
    if (least < 3) faults.push(`${where}, the outline of "${name}" has ${least.toFixed(1)}`)
  }
}

// Tabbing to a button has to change at least a ring's worth of pixels around it, each by 3 to 1.
async function checkFocus(tab, where, selector) {
  await tab.click(".story input")
  const [{ name, x, y, width, height }] = await tab.run(findShown, selector)
  const around = { x: x - 6, y: y - 6, width: width + 12, height: height + 12 }
  const [before] = await readPixels(tab, [around])
  for (let presses = 0; !(await tab.run(wanted => document.activeElement.matches(wanted), selector)); presses++) {
    assert.ok(presses < 40, `Tab doesn't reach "${name}"`)
    await tab.press("Tab")
  }

  const [after] = await readPixels(tab, [around])
  const changed = after.filter((color, at) => contrast(color, before[at]) >= 3).length / after.length
  const thickness = (changed * around.width * around.height) / (2 * (width + height))
  if (thickness < 1.5) faults.push(`${where}, the focus on "${name}" is ${thickness.toFixed(1)} px thick`)
}

// Once the pointer and the focus have left a button, it has to look as it did before they came.
async function checkLeaving(tab, where, selector) {
  await tab.click(".story input")
  const before = await readButtons(tab, selector)
  for (const { x, y, width, height } of await tab.run(findShown, selector)) {
    await tab.drag({ x: x + width / 2, y: y + height / 2 }, "h1")
  }

  await tab.click(".story input")
  for (const [name, look] of Object.entries(await readButtons(tab, selector))) {
    if (!isDeepStrictEqual(look, before[name])) faults.push(`${where}, "${name}" still looks as if it has the focus`)
  }
}

// What a phone needs for play is in view, and the hint's words and buttons are apart and in their box.
async function checkPhone(tab, where, [width, height]) {
  const needed = "header, .board .crest, g.herd, .verdict, .pitch, .honk, .ask, .undo"
  const [verdict] = await tab.run(findShown, ".verdict")
  const window = { left: 0, top: 0, right: width, bottom: height }
  for (const [selector, frame] of [[needed, window], [".verdict > *", verdict]]) {
    const boxes = await tab.run(findShown, selector)
    for (const [at, { name, left, top, right, bottom }] of boxes.entries()) {
      const isInside = frame.left <= left && frame.top <= top && right <= frame.right && bottom <= frame.bottom
      const overlaps = other => other.left < right && left < other.right && other.top < bottom && top < other.bottom
      if (!isInside || boxes.slice(0, at).some(overlaps)) faults.push(`${where}, "${name}" doesn't fit`)
    }
  }
}

// The row of dinosaurs has pictures, and not words that could be taken for plain text.
const anyButton = "button:not([role=tab])"

const hatchlingSteps = 4

// Every screen that has buttons, and what's pressed to get there from the one before.
const screens = [
  ["at the start", []],
  ["when muted", ["[aria-label=Mute]", "h1"]],
  ["in How to play", ["[aria-label='How to play']"]],
  ["with a hint", [".help .primary", ".ask"]],
  ["with a step", [".show"]],
  ["after a win", [...Array(hatchlingSteps).fill(".do"), ".honk", ".accepted p"]],
  ["with a stray's hint", [pictureAt(stray), ".ask"]],
  ["with a stray's step", [".show", ".do"]],
  ["when asked about leaving", [".next", "dialog[open] h2"]],
]

for (const theme of ["light", "dark"]) {
  await withTab(process.env.SITE, async tab => {
    const where = `In the ${theme} theme`
    await start(tab, { theme })
    await choose(tab, stray)
    await goToStray(tab, 42)
    await tab.click(".ask")
    await checkOutlines(tab, where, ".honk, form button, .next, .show")
    for (const button of [".story form button", ".show", ".next", ".honk"]) await checkFocus(tab, where, button)
    await tab.click(".show")
    await tab.click(".story input")
    await checkOutlines(tab, where, ".do")
    await checkFocus(tab, where, ".do")
    await checkLeaving(tab, where, anyButton)
  })

  await withTab(process.env.SITE, async tab => {
    const where = `On a phone in the ${theme} theme`
    const size = [390, 664]
    await start(tab, { theme, size })
    await choose(tab, corythosaurus)
    for (const button of [".ask", ".show", ".do"]) {
      await tab.click(button)
      await checkPhone(tab, where, size)
    }

    await checkOutlines(tab, where, ".honk")
  })

  await withTab(process.env.SITE, async tab => {
    await start(tab, { theme, size: [1280, 1200] })
    for (const [screen, presses] of screens) {
      for (const selector of presses) await tab.click(selector)
      const inDialog = await tab.run(() => !!document.querySelector("dialog[open]"))
      await checkOutlines(tab, `In the ${theme} theme ${screen}`, inDialog ? "dialog button" : anyButton)
    }
  })
}

assert.ok(faults.length === 0, `${faults.length} faults:\n${faults.join("\n")}`)
