#!/usr/bin/env node
// Measures contrast in pictures of the built game, since Stet's page tests can't force colors.
import assert from "node:assert/strict"
import { withTab } from "./browser.mjs"
import { carve, choose, corythosaurus, passage } from "./player.mjs"

// What's behind a drawing is found by hiding it. Forced colors don't let plain text be hidden, so
// there it's the commonest color around the letters.
const text = selector => ({ selector, least: 4.5 })
const label = selector => ({ selector, least: 4.5, hidden: "fill: #0000 !important" })
const shape = selector => ({ selector, least: 3, hidden: "stroke: #0000 !important; fill: #0000 !important" })
const block = selector => ({ selector, least: 3, hidden: "background: #0000 !important" })

const chosen = ".tools [aria-pressed=true]"
const chosenTool = [text(chosen), shape(`${chosen} svg :not(.wall)`), block(chosen)]

const everything = [
  text(":is(.tray, .chart) :not(svg *)"),
  label(".chart text"),
  shape(".tools svg :not(.wall)"),
  shape(".chart .wanted"),
  block(".chart .units i"),
]

// This runs in the page. It gives each match's contrast with the worst of the colors behind it.
async function measure(selector, inked, bare) {
  const origin = document.querySelector(".console").getBoundingClientRect()
  const linear = part => (part <= 10 ? part / 3294.6 : ((part / 255 + 0.055) / 1.055) ** 2.4)
  const light = ([red, green, blue]) => 0.2126 * linear(red) + 0.7152 * linear(green) + 0.0722 * linear(blue)
  const ratio = (one, other) => (Math.max(one, other) + 0.05) / (Math.min(one, other) + 0.05)

  // Gives a function that lists how light each pixel of a box is.
  async function read(picture) {
    const image = Object.assign(new Image(), { src: `data:image/png;base64,${picture}` })
    await image.decode()
    const canvas = new OffscreenCanvas(image.width, image.height).getContext("2d")
    canvas.drawImage(image, 0, 0)
    return ({ x, y, width, height }) => {
      const box = [x - origin.x - 1, y - origin.y - 1, width + 2, height + 2]
      const { data } = canvas.getImageData(...box.map(side => (side * image.width) / origin.width))
      return Array.from({ length: data.length / 4 }, (_, at) => light(data.subarray(4 * at)))
    }
  }

  const [front, back] = [await read(inked), bare && (await read(bare))]

  function ofText(node) {
    const range = new Range()
    range.selectNode(node)
    const colors = [...Map.groupBy(front(range.getBoundingClientRect()), color => color)]
    const [behind] = colors.sort(([, one], [, other]) => other.length - one.length)[0]
    return { name: node.data, contrast: Math.max(...colors.map(([color]) => ratio(color, behind))) }
  }

  // Edges are blurred, so only the strongest ink counts, on colors that are behind a tenth of it.
  function ofDrawing(element) {
    const box = element.getBoundingClientRect()
    const behind = back(box)
    const changed = front(box).flatMap((ink, at) => (ink === behind[at] ? [] : [[ink, behind[at]]]))
    const contrasts = [...Map.groupBy(changed, ([, color]) => color).values()]
      .filter(patch => patch.length >= changed.length / 10)
      .map(patch => Math.max(...patch.map(pair => ratio(...pair))))
    const name = element.textContent || element.closest("button, p, g").textContent
    return { name, contrast: contrasts.length ? Math.min(...contrasts) : 1 }
  }

  const elements = [...document.querySelectorAll(selector)]
  if (bare) return elements.map(ofDrawing)
  const nodes = elements.flatMap(element => [...element.childNodes])
  return nodes.filter(node => node instanceof Text && node.data.trim()).map(ofText)
}

async function picture(tab, style = "") {
  const clip = await tab.run(css => {
    document.adoptedStyleSheets = [new CSSStyleSheet()]
    document.adoptedStyleSheets[0].replaceSync(css)
    const { x, y, width, height } = document.querySelector(".console").getBoundingClientRect()
    return { x, y, width, height, scale: 2 }
  }, style)

  return tab.screenshot(clip)
}

async function findFaults(tab, inks) {
  const faults = []
  const inked = await picture(tab)
  for (const { selector, least, hidden } of inks) {
    const bare = hidden && (await picture(tab, `${selector} { ${hidden} }`))
    const found = await tab.run(measure, selector, inked, bare)
    assert.ok(found.length > 0, `nothing matches ${selector}`)
    for (const { name, contrast } of found) {
      if (contrast < least) faults.push(`"${name}" (${selector}) has ${contrast.toFixed(1)}`)
    }
  }

  return faults
}

await withTab(process.env.SITE, async tab => {
  const faults = new Set()
  await choose(tab, corythosaurus)
  for (const theme of ["light", "dark"]) {
    async function check(inks) {
      for (const fault of await findFaults(tab, inks)) faults.add(`In the ${theme} theme, ${fault}`)
    }

    await tab.prefer({
      "forced-colors": "active",
      "prefers-color-scheme": theme,
      "prefers-reduced-motion": "reduce",
    })

    // With no air, then with ×4 and ×6 ringing wrongly, and then with a dead end's bands.
    await check(everything)
    await carve(tab, passage)
    await check(everything)
    await carve(tab, "1_-1 0_-2 -1_-3 0_-4 2_-4")
    await check(everything)

    // The pointer stays over each tool as it's chosen. Carve comes last.
    for (let place = 7; place >= 1; place--) {
      await tab.click(`.tools button:nth-child(${place})`)
      await check(chosenTool)
    }

    await tab.click(".history > :last-child")
  }

  assert.ok(faults.size === 0, `${faults.size} faults:\n${[...faults].join("\n")}`)
})
