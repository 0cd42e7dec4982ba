// Opens the built site in Chromium, and works it with a real mouse or finger.
import { spawn } from "node:child_process"
import { once } from "node:events"
import { mkdtemp, readFile, rm } from "node:fs/promises"
import { createServer } from "node:http"
import { tmpdir } from "node:os"
import { extname, join } from "node:path"

const contentTypes = { ".html": "text/html", ".js": "text/javascript", ".css": "text/css" }

// Gives `use` a tab that's at the site, and closes everything afterward. Its second argument kills
// Chromium, starts it again, and gives a new tab.
export async function withTab(site, use) {
  const server = createServer(async (request, response) => {
    const path = new URL(request.url, "http://site").pathname.replace(/\/$/, "/index.html")
    const body = await readFile(join(site, path)).catch(() => null)
    const type = contentTypes[extname(path)] ?? "application/octet-stream"
    response.writeHead(body ? 200 : 404, { "content-type": type }).end(body)
  })
  await once(server.listen(0, "127.0.0.1"), "listening")

  const profile = await mkdtemp(join(tmpdir(), "crest-"))
  let chromium = launch(profile)
  const open = () => openTab(chromium.call, `http://127.0.0.1:${server.address().port}/`)

  async function crash() {
    await chromium.kill()
    chromium = launch(profile)
    return open()
  }

  try {
    await use(await open(), crash)
  } finally {
    await chromium.kill()
    server.close()
    await rm(profile, { recursive: true, force: true, maxRetries: 10 })
  }
}

function launch(profile) {
  const chromium = spawn(
    process.env.CHROME ?? process.env.CHROME_PATH ?? "chromium",
    [
      "--headless",
      "--remote-debugging-pipe",
      `--user-data-dir=${profile}`,
      "--window-size=1280,900",
      "--disable-background-networking",
      // Sound goes at its real pace to a stand-in for the sound card, and only after a press.
      "--disable-audio-output",
      "--autoplay-policy=document-user-activation-required",
      // Chromium's sandbox won't start in most containers, and it only opens this site.
      "--no-sandbox",
    ],
    // It gets its own process group, so that its helpers die with it and can't finish a save.
    { stdio: ["ignore", "ignore", "ignore", "pipe", "pipe"], detached: true },
  )
  const closed = once(chromium, "close")

  async function kill() {
    process.kill(-chromium.pid, "SIGKILL")
    await closed
  }

  return { call: connect(chromium), kill }
}

// Returns a function that makes a call in Chromium's DevTools protocol.
function connect(chromium) {
  const waiting = new Map()
  let lastId = 0
  let unfinished = ""
  chromium.stdio[4].setEncoding("utf8").on("data", text => {
    const messages = (unfinished + text).split("\0")
    unfinished = messages.pop()
    for (const message of messages.map(JSON.parse)) waiting.get(message.id)?.(message)
  })

  return (method, params, sessionId) =>
    new Promise((resolve, reject) => {
      setTimeout(() => reject(new Error(`${method} got no answer`)), 60_000).unref()
      waiting.set(++lastId, ({ result, error }) =>
        error ? reject(new Error(`${method}: ${error.message}`)) : resolve(result),
      )
      chromium.stdio[3].write(JSON.stringify({ id: lastId, method, params, sessionId }) + "\0")
    })
}

async function openTab(call, address) {
  const { targetId } = await call("Target.createTarget", { url: "about:blank" })
  const { sessionId } = await call("Target.attachToTarget", { targetId, flatten: true })
  const send = (method, params) => call(method, params, sessionId)

  // Runs a function in the page. It can't see this script's variables, except as arguments.
  async function run(code, ...args) {
    const { result, exceptionDetails } = await send("Runtime.evaluate", {
      expression: `(${code})(...${JSON.stringify(args)})`,
      awaitPromise: true,
      returnByValue: true,
    })
    if (exceptionDetails) throw new Error(exceptionDetails.exception.description)
    return result.value
  }

  // Each stop is a selector or a point.
  async function dragWith(button, stops) {
    const points = []
    for (const stop of stops) points.push(typeof stop === "string" ? await run(middleOf, stop) : stop)
    const mouse = (type, point) =>
      send("Input.dispatchMouseEvent", { type, ...point, button, clickCount: 1 })
    await mouse("mousePressed", points[0])
    for (const point of points.slice(1)) await mouse("mouseMoved", point)
    await mouse("mouseReleased", points.at(-1))
  }

  const drag = (...stops) => dragWith("left", stops)
  const rightDrag = (...stops) => dragWith("right", stops)

  // Presses a key on whatever has the focus, as in "Tab" or "Ctrl+Shift+Z".
  async function press(keys) {
    const key = keys.split("+").at(-1)
    const modifiers = (keys.includes("Ctrl+") ? 2 : 0) + (keys.includes("Shift+") ? 8 : 0)
    const windowsVirtualKeyCode = key === "Tab" ? 9 : key.charCodeAt(0)
    for (const type of ["rawKeyDown", "keyUp"]) {
      await send("Input.dispatchKeyEvent", { type, key, modifiers, windowsVirtualKeyCode })
    }
  }

  // Makes the window this size, with `density` pixels of the screen to each of the page's.
  async function resize(width, height, { isTouch = true, density = 1 } = {}) {
    await send("Emulation.setTouchEmulationEnabled", { enabled: isTouch })
    await send("Emulation.setDeviceMetricsOverride", { width, height, deviceScaleFactor: density, mobile: isTouch })
    while ((await run(() => `${innerWidth} ${innerHeight}`)) !== `${width} ${height}`);
  }

  async function scrollTo(top) {
    await run(y => window.scrollTo(0, y), top)
    await run(comeToRest)
  }

  // Sets what the page's media queries see, as in { "forced-colors": "active" }.
  function prefer(settings) {
    const features = Object.entries(settings).map(([name, value]) => ({ name, value }))
    return send("Emulation.setEmulatedMedia", { features })
  }

  // Slides a finger through the points. Unless it rests at the last, the page coasts on.
  async function slide(points, { milliseconds = 250, rest = 500 } = {}) {
    const start = Date.now()
    const touch = (type, touchPoints, at) =>
      send("Input.dispatchTouchEvent", { type, touchPoints, timestamp: (start + at) / 1000 })
    for (const [at, point] of points.entries()) {
      await touch(at ? "touchMove" : "touchStart", [point], (milliseconds * at) / (points.length - 1))
    }

    await touch("touchEnd", [], milliseconds + rest)
    await run(comeToRest)
  }

  const waitFor = selector => run(middleOf, selector)

  async function load() {
    await send("Page.navigate", { url: address })
    await waitFor("main")
  }

  // Gives `use` a second tab at the site, and then comes back to this one.
  async function inOtherTab(use) {
    await use(await openTab(call, address))
    await send("Page.bringToFront")
  }

  // The page's content policy would keep out the recorder.
  await send("Page.enable")
  await send("Page.setBypassCSP", { enabled: true })
  await load()
  const collectGarbage = () => send("HeapProfiler.collectGarbage")
  const screenshot = async clip => (await send("Page.captureScreenshot", { clip })).data
  return {
    drag, rightDrag, click: drag, press, slide, scrollTo,
    run, waitFor, screenshot, resize, prefer, reload: load, collectGarbage, inOtherTab,
  }
}

// Waits for an element to be drawn.
async function middleOf(selector) {
  do await new Promise(requestAnimationFrame)
  while (!document.querySelector(selector))
  const { x, y, width, height } = document.querySelector(selector).getBoundingClientRect()
  return { x: x + width / 2, y: y + height / 2 }
}

// Waits until the page has stopped scrolling.
async function comeToRest() {
  for (let stillFrames = 0, last; stillFrames < 3; last = scrollY) {
    await new Promise(requestAnimationFrame)
    stillFrames = scrollY === last ? stillFrames + 1 : 0
  }
}
