#!/usr/bin/env node
// Measures contrast in pictures of the built game, since Stet's page tests can't force colors.
import assert from "node:assert/strict"
import { withTab } from "./browser.mjs"

// Each kind of ink, a style that hides just that, and the contrast that it needs.
const inks = [
  { selector: ".tools [aria-pressed=true]", hidden: "-webkit-text-fill-color: transparent", least: 4.5 },
  { selector: ".chart text", hidden: "fill-opacity: 0", least: 4.5 },
  { selector: ".chart .wanted", hidden: "stroke-opacity: 0", least: 3 },
]

// This runs in the page. It compares a picture with one that lacks the ink, and gives each element's
// contrast with the worst of the colors that are behind it.
async function measure(selector, pictures) {
  const [inked, bare] = await Promise.all(
    pictures.map(async picture => {
      const image = Object.assign(new Image(), { src: `data:image/png;base64,${picture}` })
      await image.decode()
      const canvas = new OffscreenCanvas(image.width, image.height).getContext("2d")
      canvas.drawImage(image, 0, 0)
      return canvas
    }),
  )

  const linear = part => (part <= 10 ? part / 3294.6 : ((part / 255 + 0.055) / 1.055) ** 2.4)
  const light = (pixels, at) =>
    0.05 + 0.2126 * linear(pixels[at]) + 0.7152 * linear(pixels[at + 1]) + 0.0722 * linear(pixels[at + 2])

  const origin = document.querySelector(".console").getBoundingClientRect()
  const scale = inked.canvas.width / origin.width
  return [...document.querySelectorAll(selector)].map(element => {
    const { x, y, width, height } = element.getBoundingClientRect()
    const box = [x - origin.x - 1, y - origin.y - 1, width + 2, height + 2].map(side => side * scale)
    const [front, back] = [inked, bare].map(canvas => canvas.getImageData(...box).data)
    const byBackground = new Map()
    for (let at = 0; at < front.length; at += 4) {
      const [ink, behind] = [light(front, at), light(back, at)]
      if (ink === behind) continue
      if (!byBackground.has(behind)) byBackground.set(behind, [])
      byBackground.get(behind).push(Math.max(ink / behind, behind / ink))
    }

    // Edges are blurred, so only the strongest ink counts, on colors that are behind a tenth of it.
    const patches = [...byBackground.values()]
    const large = patches.filter(patch => patch.length >= patches.flat().length / 10)
    const contrast = large.length ? Math.min(...large.map(patch => Math.max(...patch))) : 1
    return { name: element.textContent || element.closest("button, [aria-label]").textContent, contrast }
  })
}

async function picture(tab, style = "") {
  const clip = await tab.run(css => {
    document.adoptedStyleSheets = [new CSSStyleSheet()]
    document.adoptedStyleSheets[0].replaceSync(css)
    const { x, y, width, height } = document.querySelector(".console").getBoundingClientRect()
    return { x, y, width, height, scale: 3 }
  }, style)

  return tab.screenshot(clip)
}

async function findFaults(tab) {
  const faults = []
  const inked = await picture(tab)
  for (const { selector, hidden, least } of inks) {
    const bare = await picture(tab, `${selector} { ${hidden} !important }`)
    const found = await tab.run(measure, selector, [inked, bare])
    assert.ok(found.length > 0, `nothing matches ${selector}`)
    for (const { name, contrast } of found) {
      if (contrast < least) faults.push(`${selector} "${name}" has ${contrast.toFixed(1)}`)
    }
  }

  return faults
}

await withTab(process.env.SITE, async tab => {
  const carve = cells => tab.drag(...cells.split(" ").map(cell => `#cell_${cell} .socket`))
  await tab.click(".levels [role=tab]:nth-child(4)")
  await carve("0_0 1_-1 3_-1 5_-1 6_0")
  const faults = []
  for (const theme of ["light", "dark"]) {
    await tab.prefer({
      "forced-colors": "active",
      "prefers-color-scheme": theme,
      "prefers-reduced-motion": "reduce",
    })

    faults.push(...(await findFaults(tab)).map(fault => `In the ${theme} theme, ${fault}`))
  }

  assert.ok(faults.length === 0, faults.join("\n"))
})
