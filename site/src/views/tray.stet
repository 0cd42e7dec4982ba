// The tools to pick from, and the buttons that take changes back.
import icons { Icon }
import ../game/editor
import ../rules/hex { Side }
import ../rules/piece { Kind }
import ../rules/tools { Tool }
import ./tube { SampleTube }

table sample_sides(kind: Kind) -> List<Side> {
  :straight => [:west, :east]
  :bend     => [:west, :north_east]
  :hairpin  => [:south_west, :south_east]
  :fork     => [:west, :east, :north_east]
  :dead_end => [:south_west]
}

pub view Tray() {
  <section class="tray" aria-label="Tools">
    <div class="tools">
      for index, tool in tools.all key index {
        <button
          class="plain"
          aria-pressed={editor.tool == tool}
          on.click={editor.choose_tool(tool)}
        >
          <ToolPicture tool={tool}/>
          {tool.label()}
        </button>
      }
    </div>
    <div class="history">
      <button
        class="ghost small undo"
        disabled={not editor.history.can_undo()}
        on.click={editor.undo_change()}
      >
        <Icon name={icons.undo_2}/>"Undo"
      </button>
      <button
        class="ghost small"
        disabled={not editor.history.can_redo()}
        on.click={editor.redo_change()}
      >
        <Icon name={icons.redo_2}/>"Redo"
      </button>
      <button class="ghost small" on.click={editor.start_over()}>
        <Icon name={icons.rotate_ccw}/>"Start over"
      </button>
    </div>
    <p>{advice(editor.tool)}</p>
  </section>
}

table advice(tool: Tool) -> Str {
  :carve    => "Drag through the crest to carve a tube. Tap a piece to turn it."
  :place(_) => "Tap a cell to put this piece in it. Tap again to turn it."
  :erase    => "Tap or drag over pieces to take them out."
}

view ToolPicture(tool: Tool) {
  <span class="picture">
    match tool {
      :carve => <Icon name={icons.spline}/>
      :erase => <Icon name={icons.eraser}/>
      :place(kind) => <SampleTube
        sides={sample_sides(kind)}
        role={if kind == :dead_end { :branch } else { :passage }}
      />
    }
  </span>
}
