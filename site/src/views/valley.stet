// The herd, which stands as far off as the last honk has left it.
import ../calls
import ../game/honking
import ../game/stage
import ../rules/herd
import ./geometry { Point }
import ./head { Head, SoundWaves }
import ./scenery { Scenery }

// Where an animal stands in the herd. They're listed from back to front.
data Place { key x: Int, y: Int, size: F64 }

const places = [
  Place { x: 30, y: -52, size: 0.7 },
  Place { x: 190, y: -44, size: 0.74 },
  Place { x: -80, y: -14, size: 1.0 },
  Place { x: 140, y: 2, size: 0.92 },
  Place { x: -20, y: 18, size: 0.46 },
]

const arrived = Point { x: 215.0, y: 312.0 }
const far_off = Point { x: 385.0, y: 182.0 }

const body =
  "M -66 -126 C -52 -124 -52 -98 -30 -96 C 10 -116 48 -104 78 -86 C 100 -74 124 -70 146 -72"
    + " C 120 -56 84 -54 52 -50 C 24 -32 -26 -32 -50 -54 C -72 -68 -74 -90 -84 -112 Z"

const hind_leg = "M -18 -4 C -18 -26 22 -26 20 0 C 18 16 8 22 12 36 L 8 64 H -14 Q -12 57 -4 56 L -3 38 C -14 26 -18 12 -18 -4 Z"
const foreleg = "M -8 -4 Q 2 -14 9 -2 L 6 26 L 2 56 H -9 L -5 48 L -4 26 Z"

pub view Valley() {
  live far = honking.paces / herd.farthest_paces
  live spot = arrived + (far_off - arrived) * @far

  <svg
    class="valley"
    viewBox="0 0 520 345"
    preserveAspectRatio="xMidYMax meet"
    role="img"
    aria-label="The herd, {herd.figure(honking.paces)} paces away"
  >
    <g class="scene">
      <Scenery/>
      <g
        key={(stage.level.name, stage.level.stray_number)}
        class="herd"
        class.stirred={calls.caller != :nobody and honking.heard != :nothing}
        class.glad={honking.is_accepted}
        style.translate="{@spot.x}px {@spot.y}px"
        style.scale="{1.0 - 0.76 * @far}"
      >
        for place in places {
          <g
            transform="translate({place.x} {place.y}) scale({place.size})"
            class.behind={place.y < -20}
            style.--lag="{place.x - 300}ms"
          >
            <Duckbill/>
          </g>
        }
      </g>
    </g>
  </svg>
}

// It faces left, with its feet at the origin.
view Duckbill() {
  <ellipse class="shadow" cx="20" rx="84" ry="7"/>
  <g class="duckbill">
    <g transform="translate(40 -64)"><path class="leg far" d={hind_leg}/></g>
    <g transform="translate(-26 -56)"><path class="leg far fore" d={foreleg}/></g>
    <path class="body" d={body}/>
    <path
      class="stripes"
      d="M -12 -99 l -3 16 M 8 -102 l -2 17 M 28 -101 l -1 12 M 48 -96 l -2 13 M 68 -87 l -3 13 M 88 -77 l -2 9"
    />
    <g transform="translate(24 -64)"><path class="leg" d={hind_leg}/></g>
    <g transform="translate(-40 -56)"><path class="leg fore" d={foreleg}/></g>
    <g transform="translate(-68 -130) scale(-0.14 0.14)">
      <Head crest={stage.level.crest}/>
      if calls.caller == :herd { <SoundWaves size={3.0}/> }
    </g>
  </g>
}
