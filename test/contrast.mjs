#!/usr/bin/env node
// Measures contrast in pictures of the built game, since Stet's page tests can't force colors.
import assert from "node:assert/strict"
import { withTab } from "./browser.mjs"
import { carve, choose, corythosaurus, passage } from "./player.mjs"
import { commonest, contrast, readPixels, readRestyled, start } from "./screen.mjs"

// What's behind a drawing is found by hiding it. Forced colors don't let plain text be hidden, so
// there it's the commonest color around the letters.
const text = selector => ({ selector, least: 4.5 })
const label = selector => ({ selector, least: 4.5, hidden: "fill: #0000 !important" })
const shape = selector => ({ selector, least: 3, hidden: "stroke: #0000 !important; fill: #0000 !important" })
const block = selector => ({ selector, least: 3, hidden: "background: #0000 !important" })

const chosen = ".tools [aria-pressed=true]"
const chosenTool = [text(chosen), shape(`${chosen} svg :not(.wall)`), block(chosen)]

const everything = [
  text(":is(.tray, .chart) :not(svg *)"),
  label(".chart text"),
  shape(".tools svg :not(.wall)"),
  shape(".chart .wanted"),
  block(".chart .units i"),
]

// This runs in the page. It gives a box around each drawing that matches, or each text in a match.
async function findInk(selector, isDrawing) {
  await new Promise(requestAnimationFrame)
  const around = ({ x, y, width, height }) => ({ x: x - 1, y: y - 1, width: width + 2, height: height + 2 })
  return [...document.querySelectorAll(selector)].flatMap(element => {
    if (isDrawing) {
      const name = element.textContent || element.closest("button, p, g").textContent
      return [{ name, box: around(element.getBoundingClientRect()) }]
    }

    return [...element.childNodes].filter(node => node instanceof Text && node.data.trim()).map(node => {
      const range = new Range()
      range.selectNode(node)
      return { name: node.data, box: around(range.getBoundingClientRect()) }
    })
  })
}

// Edges are blurred, so only the strongest ink counts.
const strongest = (inks, behind) => Math.max(...[...new Set(inks)].map(ink => contrast(ink, behind)))

const contrastOfText = pixels => strongest(pixels, commonest(pixels))

// A drawing is judged on the worst of the colors that are behind at least a tenth of it.
function contrastOfDrawing(pixels, behind) {
  const inked = [...pixels.keys()].filter(at => pixels[at] !== behind[at])
  const contrasts = [...Map.groupBy(inked, at => behind[at])]
    .filter(([, patch]) => patch.length >= inked.length / 10)
    .map(([color, patch]) => strongest(patch.map(at => pixels[at]), color))
  return contrasts.length ? Math.min(...contrasts) : 1
}

// This runs in the page. The tray and the chart are below the stage.
function findControls() {
  const y = Math.floor(document.querySelector(".console").getBoundingClientRect().y)
  return { x: 0, y, width: innerWidth, height: innerHeight - y }
}

async function findFaults(tab, inks) {
  const frame = await tab.run(findControls)
  const groups = []
  for (const ink of inks) groups.push({ ...ink, found: await tab.run(findInk, ink.selector, !!ink.hidden) })
  const boxesOf = ({ found }) => found.map(({ box }) => box)
  const shown = await readPixels(tab, groups.flatMap(boxesOf), frame)
  const faults = []
  for (const group of groups) {
    const { selector, least, hidden, found } = group
    assert.ok(found.length > 0, `nothing matches ${selector}`)
    const bare = hidden && (await readRestyled(tab, boxesOf(group), `${selector} { ${hidden} }`, frame))
    for (const { name } of found) {
      const ratio = bare ? contrastOfDrawing(shown.shift(), bare.shift()) : contrastOfText(shown.shift())
      if (ratio < least) faults.push(`"${name}" (${selector}) has ${ratio.toFixed(1)}`)
    }
  }

  return faults
}

await withTab(process.env.SITE, async tab => {
  const faults = new Set()
  for (const theme of ["light", "dark"]) {
    async function check(inks) {
      for (const fault of await findFaults(tab, inks)) faults.add(`In the ${theme} theme, ${fault}`)
    }

    await start(tab, { theme })
    await choose(tab, corythosaurus)

    // With no air, then with ×4 and ×6 ringing wrongly, and then with a dead end's bands.
    await check(everything)
    await carve(tab, passage)
    await check(everything)
    await carve(tab, "1_-1 0_-2 -1_-3 0_-4 2_-4")
    await check(everything)

    // The pointer stays over each tool as it's chosen. Carve comes last.
    for (let place = 7; place >= 1; place--) {
      await tab.click(`.tools button:nth-child(${place})`)
      await check(chosenTool)
    }

    await tab.click(".history > :last-child")
  }

  assert.ok(faults.size === 0, `${faults.size} faults:\n${[...faults].join("\n")}`)
})
