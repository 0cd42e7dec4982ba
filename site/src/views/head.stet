// A duckbill's head, facing right. The herd wears the same one.
import ../rules/crest { Crest }
import ./geometry

const neck = "M -82 56 C -98 130 -112 200 -170 300 L -260 520 H 40 C 20 380 14 270 80 180 Z"

const skull = "M -84 70 C -78 10 -30 -10 80 -10 C 180 -10 226 8 254 46 C 272 70 290 84 312 94"
  + " L 300 150 L 196 148 Q 150 151 128 136 C 110 200 -84 200 -84 70 Z"

const jaw = "M 20 130 H 300 V 176 C 240 176 200 192 130 200 C 70 206 20 190 20 130 Z"

const upper_bill = "M 304 90 C 326 102 346 100 366 106 C 398 116 402 148 380 154"
  + " C 340 160 290 152 250 149 C 286 140 306 120 304 90 Z"

const lower_bill = "M 262 146 H 368 C 378 168 360 182 330 181 Q 300 180 272 177 Q 278 160 262 146 Z"

pub view Neck() {
  <path class="hide" d={neck}/>
  <path class="belly" d="M 80 180 C 14 270 20 380 40 520 H -30 C -44 380 -40 250 4 160 Z"/>
  <path class="stripes" d="M -90 124 l 12 6 M -101 165 l 18 9 M -117 208 l 26 13"/>
}

pub view Head(crest: Crest) {
  <path class="jaw" d={jaw}/>
  <path class="hide" d={skull}/>
  <path class="bill lower" d={lower_bill}/>
  <path class="bill" d={upper_bill}/>
  <path
    class="crease"
    d="M 378 154 C 330 160 260 146 196 148 Q 150 151 128 134 m -7 9 q 3 -11 14 -16"
  />
  <path
    class="freckles"
    d="M 150 84 h 0 M 170 100 h 0 M 146 106 h 0 M 192 112 h 0 M 24 128 h 0 M 44 146 h 0 M 66 140 h 0"
  />
  <g transform="translate(78 98)">
    <g class="eye">
      <ellipse class="white" rx="23" ry="21"/>
      <circle class="pupil" cx="6" r="13"/>
      <circle class="glint" cx="10" cy="-5" r="4"/>
    </g>
  </g>
  <path class="crest" d={geometry.outline_path(crest)}/>
}

// Rings of sound that spread from the nostril.
pub view SoundWaves(size: F64 = 1.0) {
  <g transform="translate(290 104) scale({size})">
    for ring in 0..4 {
      <path
        class="wave"
        d="M 110 -100 A 150 150 0 0 1 146 30"
        style.animation-delay="{ring * 170}ms"
      />
    }
  </g>
}
