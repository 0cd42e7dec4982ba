// The field guide, which explains the controls and the tube model.
import widgets/dialog
import widgets/shortcuts
import ../keys
import ../rules/airway { Role }
import ../rules/hex { Side }
import ../rules/stray_number
import ./tube { SampleTube }

pub view Help(on.close) {
  <dialog.Dialog class="help" aria-label="How to play" on.close={on.close()}>
    <h2 tabindex="-1" autofocus>"How to play"</h2>
    <p>
      "Some duck-billed dinosaurs breathed through hollow crests, which may have shaped their calls. "
      "Join the throat to the nostril and honk. The herd comes for any route that has its pitch, and "
      "muffles just the overtones that it does."
    </p>
    <ul>
      <Entry sides={[:west, :north_east]} role={:passage} title="The passage sets the pitch.">
        "Every piece is one unit long, and a longer passage sounds deeper. Air takes the shortest way through."
      </Entry>
      <Entry sides={[:south_west]} role={:branch} title="Dead ends muffle overtones.">
        "Divide the passage’s length by the dead end’s: 12 ÷ 4 muffles ×3. Within a third is near enough. "
        "A dead end also muffles 3, 5, 7… times its answer, so 12 ÷ 6 takes out both ×2 and ×6."
      </Entry>
      <Entry sides={[:west, :east]} role={:loose} title="Gray pieces are silent.">
        "They aren’t connected to the throat. Bone stops up any open end, so nothing leaks."
      </Entry>
    </ul>
    <h3>"Carving"</h3>
    <p>
      "Drag out of a tube’s side to start a dead end, and push its tip back to shorten it. To lengthen "
      "the passage, drag a detour from one piece round to the next. Right-click erases."
    </p>
    <h3>"Hints"</h3>
    <p>
      "Stuck? "
      <strong>"Hint"</strong>
      " says whether your tubes can still lead to a match, or marks in green how much of "
      "the route can stay. "
      <strong>"Show me a step"</strong>
      " draws a change to one cell in blue, and "
      <strong>"Do it"</strong>
      " makes that change and shows the next. Undo takes a step back, and Escape puts the hint away."
    </p>
    <p>
      "Just asking is free. If you see a step before a herd’s first win, it’s won with help, and gets a "
      "light bulb in the row of dinosaurs instead of a check mark."
    </p>
    <h3>"Strays"</h3>
    <p>
      "The last dinosaur in the row is a stray, and its number always gives the same puzzle. Type a "
      <strong>"Stray number"</strong>
      " from 1 to {stray_number.highest} and press "
      <strong>"Go"</strong>
      " to open that one. Only one stray’s tubes and win are kept, but a step that you’ve seen still "
      "counts as help if you come back."
    </p>
    <h3>"Keys"</h3>
    <p>"Tab to the crest, and move with the arrows. Enter taps a cell, and Delete empties it."</p>
    <shortcuts.Sheet commands={keys.commands}/>
    <button class="primary" on.click={on.close()}>"Back to the valley"</button>
  </dialog.Dialog>
}

view Entry(sides: [Side], role: Role, title: Str, children: view()) {
  <li>
    <SampleTube sides={sides} role={role}/>
    <p><strong>{title}</strong>" "children()</p>
  </li>
}
