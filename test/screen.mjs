// Reads what's really on the screen, which isn't always what the page's styles say.

// Opens a fresh game, with colors forced from the start if there's a theme. The screen is dense
// enough for a thin line to have pixels of its pure color.
export async function start(tab, { theme, motion = "reduce", size = [1280, 800] }) {
  await tab.resize(...size, { isTouch: false, density: 2 })
  await tab.prefer({
    "forced-colors": theme ? "active" : "none",
    "prefers-color-scheme": theme ?? "light",
    "prefers-reduced-motion": motion,
  })
  await tab.reload()
}

// This runs in the page. Each box comes back as one text, which is much quicker to send than a list.
async function cutOut(picture, boxes) {
  const image = Object.assign(new Image(), { src: `data:image/png;base64,${picture}` })
  await image.decode()
  const canvas = new OffscreenCanvas(image.width, image.height).getContext("2d", { willReadFrequently: true })
  canvas.drawImage(image, 0, 0)
  return boxes.map(({ x, y, width, height }) => {
    const { data } = canvas.getImageData(...[x, y, width, height].map(side => side * devicePixelRatio))
    const colors = []
    for (let at = 0; at < data.length; at += 4) colors.push(`${data[at]},${data[at + 1]},${data[at + 2]}`)
    return colors.join(" ")
  })
}

// Takes one picture, and lists the colors of each box's pixels, as in "96,0,0". It's quicker with a
// `frame`, which is a box of whole pixels that has all the others in it.
export async function readPixels(tab, boxes, frame) {
  const inPicture = frame ? boxes.map(box => ({ ...box, x: box.x - frame.x, y: box.y - frame.y })) : boxes
  const texts = await tab.run(cutOut, await tab.screenshot(frame && { ...frame, scale: 1 }), inPicture)
  return texts.map(text => text.split(" "))
}

// This runs in the page.
function setStyle(css) {
  document.adoptedStyleSheets = [new CSSStyleSheet()]
  document.adoptedStyleSheets[0].replaceSync(css)
}

// Reads the boxes as they would look with a style added, such as one that hides something.
export async function readRestyled(tab, boxes, css, frame) {
  await tab.run(setStyle, css)
  const pixels = await readPixels(tab, boxes, frame)
  await tab.run(setStyle, "")
  return pixels
}

export function commonest(pixels) {
  return [...Map.groupBy(pixels, color => color).values()].sort((one, other) => other.length - one.length)[0]?.[0]
}

// The contrast of two colors as WCAG defines it, from 1 to 21.
export function contrast(...colors) {
  const linear = part => (part <= 10 ? part / 3294.6 : ((part / 255 + 0.055) / 1.055) ** 2.4)
  const light = ([red, green, blue]) => 0.2126 * linear(red) + 0.7152 * linear(green) + 0.0722 * linear(blue)
  const lights = colors.map(color => light(color.split(",").map(Number)) + 0.05)
  return Math.max(...lights) / Math.min(...lights)
}

// This runs in the page. A button's outline is looked for along its top.
async function findButtons(selector) {
  await new Promise(requestAnimationFrame)
  return [...document.querySelectorAll(selector)].filter(button => button.checkVisibility()).map(button => {
    const { x, y, width } = button.getBoundingClientRect()
    const boxes = { outline: { x: x + width / 2 - 3, y: y - 1, width: 6, height: 3 } }
    for (const node of button.childNodes) {
      const range = new Range()
      range.selectNode(node)
      if (node instanceof SVGElement) boxes.icon = node.getBoundingClientRect().toJSON()
      if (node instanceof Text && node.data.trim()) boxes.word = range.getBoundingClientRect().toJSON()
    }

    return { name: button.textContent || button.ariaLabel, boxes }
  })
}

// Gives the color that each button's outline, icon and word has on the screen, by the button's name.
export async function readButtons(tab, selector) {
  const buttons = await tab.run(findButtons, selector)
  const pixels = await readPixels(tab, buttons.flatMap(({ boxes }) => Object.values(boxes)))
  const looks = {}
  for (const { name, boxes } of buttons) {
    const parts = Object.keys(boxes).map(part => [part, pixels.shift()])
    const face = commonest(parts.at(-1)[1])
    const inks = parts.map(([part, colors]) => [part, commonest(colors.filter(color => color !== face))])
    looks[name] = Object.fromEntries(inks)
  }

  return looks
}
