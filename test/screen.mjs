// Reads what's really on the screen, which isn't always what the page's styles say.

// Opens a fresh game, with colors forced from the start if there's a theme. The screen is dense
// enough for a thin line to have pixels of its pure color.
export async function start(tab, { theme, motion = "reduce", size = [1280, 800] }) {
  await tab.resize(...size, { isTouch: false, density: 2 })
  await tab.prefer({
    "forced-colors": theme ? "active" : "none",
    "prefers-color-scheme": theme ?? "light",
    "prefers-reduced-motion": motion,
  })
  await tab.reload()
}

// Takes one picture, and lists the colors of each box's pixels, as in "96,0,0".
export async function readPixels(tab, boxes) {
  return tab.run(
    async (picture, boxes) => {
      const image = Object.assign(new Image(), { src: `data:image/png;base64,${picture}` })
      await image.decode()
      const canvas = new OffscreenCanvas(image.width, image.height).getContext("2d", { willReadFrequently: true })
      canvas.drawImage(image, 0, 0)
      return boxes.map(({ x, y, width, height }) => {
        const { data } = canvas.getImageData(...[x, y, width, height].map(side => side * devicePixelRatio))
        return Array.from({ length: data.length / 4 }, (_, at) => data.subarray(4 * at, 4 * at + 3).join())
      })
    },
    await tab.screenshot(),
    boxes,
  )
}

export function commonest(pixels) {
  return [...Map.groupBy(pixels, color => color).values()].sort((one, other) => other.length - one.length)[0]?.[0]
}

// This runs in the page. A button's outline is looked for along its top.
async function findButtons(selector) {
  await new Promise(requestAnimationFrame)
  return [...document.querySelectorAll(selector)].filter(button => button.checkVisibility()).map(button => {
    const { x, y, width } = button.getBoundingClientRect()
    const boxes = { outline: { x: x + width / 2 - 3, y: y - 1, width: 6, height: 3 } }
    for (const node of button.childNodes) {
      const range = new Range()
      range.selectNode(node)
      if (node instanceof SVGElement) boxes.icon = node.getBoundingClientRect().toJSON()
      if (node instanceof Text && node.data.trim()) boxes.word = range.getBoundingClientRect().toJSON()
    }

    return { name: button.textContent || button.ariaLabel, boxes }
  })
}

// Gives the color that each button's outline, icon and word has on the screen, by the button's name.
export async function readButtons(tab, selector) {
  const buttons = await tab.run(findButtons, selector)
  const pixels = await readPixels(tab, buttons.flatMap(({ boxes }) => Object.values(boxes)))
  const looks = {}
  for (const { name, boxes } of buttons) {
    const parts = Object.keys(boxes).map(part => [part, pixels.shift()])
    const face = commonest(parts.at(-1)[1])
    const inks = parts.map(([part, colors]) => [part, commonest(colors.filter(color => color !== face))])
    looks[name] = Object.fromEntries(inks)
  }

  return looks
}
