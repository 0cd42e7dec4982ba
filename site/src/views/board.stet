// The player's dinosaur, with its crest cut open.
import ../calls
import ../game/editor
import ../game/hinting
import ../game/stage
import ../rules/crest { nostril, throat }
import ../rules/hex { Cell }
import ../rules/piece { Piece }
import ../rules/steps { Step }
import ./cursor
import ./geometry
import ./head { Head, Neck, SoundWaves }
import ./pointer
import ./tube { PlacedTube, Tube }

const hexagon = "M 0 -30 L 26 -15 V 15 L 0 30 L -26 15 V -15 Z"
const windpipe = "M -15 26 L -30 52 C -56 100 -44 160 -66 240 L -130 520"
const nasal_duct = "M 195 26 L 210 52 C 226 80 246 92 276 104"

pub view Board() {
  live frame = geometry.frame(stage.level.crest)
  live is_blowing = calls.caller == :player

  <svg
    class="board"
    class.blowing={@is_blowing}
    viewBox={@frame.view_box()}
    preserveAspectRatio="xMidYMax meet"
    role="group"
    aria-label="The crest"
    on.pointerdown={pointer.press(event)}
    on.pointermove={pointer.move(event)}
    on.pointerup={pointer.release(event)}
    on.pointercancel={pointer.cancel(event)}
    on.contextmenu={event.prevent_default()}
  >
    // The handler is for browsers that ignore `touch-action` on a part of a picture.
    <g class="dinosaur" on.touchmove={event.prevent_default()}>
      <Neck/>
      <Head crest={stage.level.crest}/>
      <path class="bone" d={geometry.outline_path(stage.level.crest)}/>
      for cell in stage.level.crest.hollow key (cell.x, cell.y) { <Socket cell={cell}/> }
      <Ducts/>
    </g>
    if hinting.step is some(step) { <Ghost step={step}/> }
    if @is_blowing and editor.honk is not none { <SoundWaves key={calls.honk_count}/> }
  </svg>
}

view Socket(cell: Cell) {
  live is_good = hinting.hint is some(hint) and hint.finding.run().has(cell)

  <g
    id="cell_{cell.x}_{cell.y}"
    class="cell"
    role="button"
    aria-label="{position(cell)}: {contents(cell)}{if @is_good { ", marked as good" } else { "" }}"
    tabindex={if cursor.cell == cell { 0 } else { -1 }}
    on.focus={cursor.follow_focus(cell)}
    on.keydown={cursor.press(event)}
    style.--steps="{editor.airway.from_throat.get(cell) else 0}"
    class.fossil={editor.layout.is_fossil(cell)}
    class.good={@is_good}
    transform="translate({geometry.center(cell).text()})"
  >
    <path class="socket" d={hexagon}/>
    if @is_good { <path class="mark" d={hexagon}/> }
    if editor.layout.pieces.get(cell) is some(piece) {
      // The key makes each turn play its animation afresh.
      <g key={piece.facing.name} class="piece" class.turned={editor.last_tapped == cell}>
        <PlacedTube layout={editor.layout} airway={editor.airway} cell={cell}/>
      </g>
    }
  </g>
}

// Rows are counted from the bottom, and cells from the left.
pub fn position(cell: Cell) -> Text {
  place = stage.level.crest.hollow.keys().count(other => other.y == cell.y and other.x <= cell.x)
  "Row {1 - cell.y}, cell {place}"
}

fn contents(cell: Cell) -> Text {
  piece = editor.layout.pieces.get(cell) else return "empty"
  fossil = if editor.layout.is_fossil(cell) { " fossil" } else { "" }
  count = if editor.airway.count_at(cell) is some(steps) { " {steps}" } else { "" }
  "{piece.shape.kind.label}{fossil}, open {open_sides(piece)}, {editor.airway.role(cell).name}{count}"
}

pub fn open_sides(piece: Piece) -> Text { piece.open_sides().map(side => side.label).join(" and ") }

// What a step would leave in its cell, drawn faintly over what's there now.
view Ghost(step: Step) {
  <g class="step" aria-hidden="true" transform="translate({geometry.center(step.cell).text()})">
    <path class="veil" d={hexagon}/>
    if step.piece is some(piece) {
      <g class="faint"><Tube sides={piece.open_sides()} role={:loose} arm_role={:loose}/></g>
    } else {
      <path class="cross" d="M -11 -11 L 11 11 M 11 -11 L -11 11"/>
    }
  </g>
}

// The ways in and out, which are part of the head and don't count toward the length.
view Ducts() {
  <path class="duct" d="{windpipe} {nasal_duct}"/>
  <path class="duct air {editor.airway.role(throat).name}" d={windpipe}/>
  <path class="duct air {editor.airway.role(nostril).name}" d={nasal_duct}/>
  <path class="breath" d={windpipe}/>
  <ellipse class="nostril" rx="21" ry="16" transform="translate(280 106) rotate(24)"/>
  <text transform="translate(-14 138) rotate(-82)">"throat"</text>
  <text transform="translate(204 102) rotate(30)">"nostril"</text>
}
