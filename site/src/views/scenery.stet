// The valley at dusk. It spills far out of its viewBox, so that it also lies behind the player.
import random

const far_peaks = skyline(seed: 3, spacing: 62.0, low: 128.0, high: 52.0)
const near_peaks = skyline(seed: 8, spacing: 90.0, low: 150.0, high: 108.0)
const treeline = skyline(seed: 5, spacing: 6.0, low: 158.0, high: 138.0)

const meadow = "M -3000 215 Q -1200 150 -500 212 T 300 214 T 1100 210 T 2500 200 V 1600 H -3000 Z"
const bank = "M -3000 300 Q -1300 240 -600 296 T 200 284 T 1000 290 T 2500 280 V 1600 H -3000 Z"

const river = "M 150 162 C 90 172 190 180 130 192 C 60 206 -120 204 -300 232 S -1200 240 -3000 250"
  + " v 30 C -1200 274 -520 284 -300 256 S 100 222 168 198 C 226 178 112 172 160 162 Z"

// A jagged ridge, whose points are by turns near `low` and anywhere up to `high`.
fn skyline(seed: u64, spacing: F64, low: F64, high: F64) -> Text {
  var chance = random.new(seed), path = "M -2200 200", x = -2200.0
  while x < 1500.0 {
    for share in [0.25 * chance.float(), 0.45 + 0.55 * chance.float()] {
      path.add(" {x.to_fixed(0)} {(low + (high - low) * share).to_fixed(0)}")
      x += spacing * (0.6 + 0.8 * chance.float())
    }
  }

  path + " V 200 Z"
}

pub view Scenery() {
  <circle cx="150" cy="92" r="84" fill="#ffe3a3" opacity="0.14"/>
  <circle cx="150" cy="92" r="60" fill="#ffe3a3" opacity="0.22"/>
  <circle cx="150" cy="92" r="40" fill="#fff0c2"/>
  <path d={far_peaks} fill="#a55c7d"/>
  <path d={near_peaks} fill="#714a76"/>
  <path d={treeline} fill="#3f4263"/>
  <rect x="-3000" y="162" width="5500" height="1400" fill="#566a68"/>
  <path d={meadow} fill="#42595a"/>
  <path d={river} fill="#eeb391" opacity="0.85"/>
  <path d={bank} fill="#31454b"/>
  for (x, size) in [(-1050, 1.5), (-700, 1.9), (-590, 1.2), (-60, 0.9), (520, 1.1), (760, 1.6)]
      key x {
    <g transform="translate({x} 352) scale({size})"><Fern/></g>
  }
}

view Fern() {
  for angle in [-58, -20, 14, 52] {
    <g
      transform="rotate({angle}) scale({if angle < 0 { -1 } else { 1 }} 1)"
      fill="none"
      stroke="#22323b"
    >
      <path d="M 0 0 Q -4 -44 14 -76" stroke-width="2.5"/>
      <path d="M 0 -12 Q -1 -40 8 -62" stroke-width="17" stroke-dasharray="3 2.5"/>
      <path d="M 8 -64 L 13 -74" stroke-width="9" stroke-dasharray="2.5 2"/>
    </g>
  }
}
