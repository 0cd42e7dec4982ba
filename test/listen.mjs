#!/usr/bin/env node
// Plays the built game in Chromium, and listens to what comes out. Stet's page tests stop at the
// Speaker port, so this is all that checks the real speaker.
import assert from "node:assert/strict"
import { withTab } from "./browser.mjs"
import { carve, choose, hypacrosaurus } from "./player.mjs"
import { attachRecorder, measure } from "./recorder.mjs"

// A honk lasts 1.2 seconds, and its last echo is 0.61 behind it.
const fullLength = 1.81
const herdsCall = { hertz: 280, muffled: [3], side: "right" }

function expectHonk(what, sound, { hertz, muffled, side }) {
  assert.ok(sound, `${what} is silent`)
  const seen = `${what} is ${JSON.stringify(sound)}`
  assert.ok(Math.abs(sound.hertz - hertz) <= 1, `${seen}, but should be at ${hertz} Hz`)
  assert.deepEqual(sound.muffled, muffled, `${seen}, but should muffle [${muffled}]`)
  assert.equal(sound.side, side, `${seen}, but should be on the ${side}`)
  assert.ok(Math.abs(sound.seconds - fullLength) < 0.05, `${seen}, but should last ${fullLength} s`)
  assert.ok(sound.loudness > 0.08 && sound.peak < 1, `${seen}, which is too faint or clips`)
}

await withTab(process.env.SITE, async tab => {
  const record = await attachRecorder(tab)
  const hear = async (act, seconds = 2.2) => measure(await record(seconds, act))
  const press = selector => () => tab.click(selector)
  const honk = press(".calls .honk")
  const askHerd = press(".calls .ghost")
  const mute = press("[aria-label=Mute]")
  const awaitAnswer = () => tab.run(() => recorder.letTimePass(1.5))

  const far = await hear(() => choose(tab, hypacrosaurus))
  expectHonk("the distant herd", far, herdsCall)

  const puff = await hear(honk, 1.4)
  assert.ok(puff?.loudness > 0.02, `a blocked crest's puff is ${JSON.stringify(puff)}`)

  // This passage is 5 units long, and its dead end is 1.
  const toot = await hear(() => carve(tab, "0_0 1_-1 2_0 4_0 6_0"), 0.6)
  assert.ok(toot?.seconds > 0.2, `the toot after carving is ${JSON.stringify(toot)}`)
  await record(0.6, () => carve(tab, "1_-1 2_-2"))
  expectHonk("a wrong honk", await hear(honk), { hertz: 336, muffled: [5], side: "left" })
  const nearer = await hear(awaitAnswer)
  expectHonk("the herd's answer to it", nearer, herdsCall)

  // Now they're 6 and 2.
  await record(0.6, () => carve(tab, "2_0 3_-1 4_0"))
  await record(0.6, () => carve(tab, "2_-2 4_-2"))
  expectHonk("the right honk", await hear(honk), { ...herdsCall, side: "left" })
  const arrived = await hear(awaitAnswer)
  expectHonk("the herd's answer to it", arrived, herdsCall)
  assert.ok(nearer.loudness > 1.1 * far.loudness, "the herd is no louder for coming closer")
  assert.ok(arrived.loudness > 1.1 * nearer.loudness, "the herd is no louder for arriving")

  // The call that's cut off has a moment to fade.
  await askHerd()
  await record(0.3, mute)
  assert.equal(await hear(askHerd, 0.6), null, "something plays while the sound is off")
  await mute()

  const tidied = await hear(async () => {
    await askHerd()
    await tab.run(async () => void (await recorder.finish(1.3)))
    await tab.collectGarbage()
  }, 0.9)
  expectHonk("the herd, with garbage collected during its echo", tidied, herdsCall)

  await tab.run(() => recorder.interrupt())
  expectHonk("the herd, after a phone call has paused the sound", await hear(askHerd), herdsCall)
})
