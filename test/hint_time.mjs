#!/usr/bin/env node
// Times hints in the built game, since Stet's tests don't run the search as a browser does.
import assert from "node:assert/strict"
import { withTab } from "./browser.mjs"
import { followSteps } from "./player.mjs"

// A search that changed layouts to make their hints slower found nothing worse than these, among
// the eight dinosaurs and the first 200 strays.
const slowest = [
  {
    number: 12,
    name: "Buccinotitan",
    pieces: `
      4 -4 bend south_east, 4 -2 bend west, -1 -3 bend south_west, 0 0 straight south_west,
      -1 -1 hairpin north_east, 1 -1 hairpin south_west, 2 0 right_fork south_west,
      6 -4 bend south_east, 6 0 bend north_west, 5 -1 narrow_fork north_west,
      7 -1 right_fork east, 3 -1 straight south_east, 6 -2 even_fork south_east,
      2 -2 even_fork south_east, 0 -2 right_fork south_west, -2 -2 left_fork north_east,
      1 -3 right_fork south_west, 0 -4 straight west, 5 -3 bend south_west,
      3 -3 narrow_fork south_west, 2 -4 narrow_fork south_east, -2 -4 narrow_fork south_west,
      7 -3 right_fork north_west, 8 -2 dead_end north_west, 4 0 right_fork south_east`,
  },
  {
    number: 65,
    name: "Bombolophus",
    pieces: `
      0 -4 bend east, -3 -3 left_fork east, -2 -2 bend south_east, 6 -2 dead_end west,
      7 -1 hairpin west, 3 -1 right_fork north_east, 0 0 right_fork north_west,
      -1 -1 right_fork south_east, 0 -2 bend south_west, -1 -3 narrow_fork north_east,
      6 0 right_fork east, 4 0 narrow_fork south_east, 4 -2 narrow_fork east,
      2 -2 dead_end north_east, 5 -1 even_fork west, -2 -4 narrow_fork south_west,
      3 -3 bend east, -4 -2 left_fork north_east, 2 0 narrow_fork west, 4 -4 hairpin south_west,
      1 -3 straight east, -3 -1 right_fork south_west, 1 -1 narrow_fork east`,
  },
]

function saveOf({ number, name, pieces }) {
  const placed = pieces.split(",").map(entry => {
    const [x, y, shape, facing] = entry.trim().split(" ")
    return { cell: { x: Number(x), y: Number(y) }, piece: { shape, facing } }
  })
  return JSON.stringify({ last_open: 8, stray_number: number, work: { [name]: { pieces: placed } } })
}

for (const stray of slowest) {
  await withTab(process.env.SITE, async tab => {
    // This is where earlier versions saved, and a game with no newer save goes on from it. How
    // today's save is stored is up to Stet, so a script can't write that.
    await tab.run(save => localStorage.setItem("progress", save), saveOf(stray))
    await tab.reload()
    const hints = await followSteps(tab)
    assert.match(hints[0].words, /The route is good/, "the slow layout wasn't loaded")
    assert.match(hints.at(-1).words, /so honk/)
    const longest = Math.max(...hints.map(hint => hint.milliseconds))
    console.log(`Stray no. ${stray.number}: the slowest of ${hints.length} took ${longest} ms`)
    assert.ok(longest < 1000, "a hint has to come within a second")
  })
}
