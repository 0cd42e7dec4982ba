// Records what a page's AudioContext puts out, and measures it without knowing how it was made.

// Returns a function that does something in the tab, and gives the seconds of sound that follow.
export async function attachRecorder(tab) {
  await tab.run(install)
  return async (seconds, act) => {
    await tab.run(() => recorder.begin())
    await act()
    return tab.run(seconds => recorder.finish(seconds), seconds)
  }
}

// This runs in the page. The page gets a real AudioContext, whose destination is the recorder.
async function install() {
  const context = new AudioContext()
  const processor = `registerProcessor("tap", class extends AudioWorkletProcessor {
    process([[left = new Float32Array(128), right = left]]) {
      this.port.postMessage({ left, right, time: currentTime })
      return true
    }
  })`
  await context.audioWorklet.addModule(
    URL.createObjectURL(new Blob([processor], { type: "text/javascript" })),
  )
  const tap = new AudioWorkletNode(context, "tap")
  tap.connect(context.destination)
  Object.defineProperty(context, "destination", { value: tap })
  window.AudioContext = function () {
    return context
  }

  let left = []
  let right = []
  let onSound = () => {}
  tap.port.onmessage = ({ data }) => {
    left.push(...data.left)
    right.push(...data.right)
    onSound(data.time)
  }

  // The page's timers are held, so that even on a busy machine the herd doesn't answer until the
  // honk has been recorded. `recorder.letTimePass` lets them go.
  const startTimer = window.setTimeout
  const stopTimer = window.clearTimeout
  const timers = new Map()
  window.setTimeout = (ring, delay) => {
    const id = startTimer(() => timers.set(id, ring), delay)
    return id
  }
  window.clearTimeout = id => {
    stopTimer(id)
    timers.delete(id)
  }

  window.recorder = {
    interrupt: () => context.suspend(),
    begin() {
      left = []
      right = []
    },
    async letTimePass(seconds) {
      await new Promise(done => startTimer(done, seconds * 1000))
      for (const [id, ring] of [...timers]) {
        timers.delete(id)
        ring()
      }
    },
    finish(seconds) {
      const goal = context.currentTime + seconds
      return new Promise((resolve, reject) => {
        startTimer(() => reject(new Error(`the page's sound is ${context.state}`)), 30_000)
        onSound = time => {
          if (time >= goal) resolve({ rate: context.sampleRate, left, right })
        }
      })
    },
  }
}

const isAudible = sample => Math.abs(sample) > 0.0001

const power = samples => samples.reduce((sum, sample) => sum + sample ** 2, 0) / samples.length

// Describes a recording, or gives null if it's silent.
export function measure({ rate, left, right }) {
  const both = left.map((sample, index) => sample + right[index])
  const start = both.findIndex(isAudible)
  if (start < 0) return null

  // By now a honk has slid up to its pitch, and its first echo hasn't come back.
  const steady = samples =>
    samples.slice(start + Math.round(0.17 * rate), start + Math.round(0.26 * rate))
  const held = steady(both)
  const strengthAt = hertz => strength(held, hertz / rate)
  const spectrum = Array.from({ length: 2000 }, (_, hertz) => strengthAt(hertz))
  const hertz = spectrum.indexOf(Math.max(...spectrum))
  const isMuffled = overtone => strengthAt(overtone * hertz) < spectrum[hertz] / 10

  return {
    hertz,
    muffled: [2, 3, 4, 5, 6, 7, 8].filter(isMuffled),
    loudness: Math.sqrt(power(steady(left)) + power(steady(right))),
    side: power(steady(left)) > power(steady(right)) ? "left" : "right",
    seconds: (both.findLastIndex(isAudible) - start) / rate,
    peak: left.concat(right).reduce((peak, sample) => Math.max(peak, Math.abs(sample)), 0),
  }
}

// How strong one frequency is, where that's given in cycles a sample.
function strength(samples, frequency) {
  let along = 0
  let across = 0
  samples.forEach((sample, index) => {
    const tapered = sample * (1 - Math.cos((2 * Math.PI * index) / samples.length))
    along += tapered * Math.cos(2 * Math.PI * frequency * index)
    across += tapered * Math.sin(2 * Math.PI * frequency * index)
  })
  return Math.hypot(along, across)
}
