import icons { Icon }
import ../rules/gesture { Tool }
import ../state/game
import ../state/hints

table icon_for(tool: Tool) -> icons.Drawing {
  :draw   => icons.pen_tool
  :adjust => icons.move
  :erase  => icons.eraser
  :girder => icons.construction
  :move   => icons.hand
}

table tip_for(tool: Tool) -> Str {
  :draw   => "Drag from one dot to another"
  :adjust => "Drag a ramp by an end or its middle. Shift-drag does this too."
  :erase  => "Click a ramp to get all its ink back. A right-click does this too."
  :girder => "Drag to draw a girder, which costs no ink. Erase takes it away."
  :move   => "Drag a hatch or a tray"
}

pub view Toolbar() {
  <div class="toolbar" class.crowded={game.is_building}>
    <div class="tools" role="group" aria-label="Tool">
      for tool in game.tools key tool {
        <button
          class="ghost"
          aria-pressed={tool == game.tool}
          data-tip={tip_for(tool)}
          on.click={game.choose(tool)}
        >
          <Icon name={icon_for(tool)}/>{tool.label}
        </button>
      }
    </div>
    <div>
      <button
        class="ghost icon"
        aria-label="Undo"
        data-tip="Undo"
        disabled={not game.history.can_undo()}
        on.click={game.undo()}
      >
        <Icon name={icons.undo_2}/>
      </button>
      <button
        class="ghost icon"
        aria-label="Redo"
        data-tip="Redo"
        disabled={not game.history.can_redo()}
        on.click={game.redo()}
      >
        <Icon name={icons.redo_2}/>
      </button>
      <button class="ghost" disabled={game.drawing.ramps.is_empty()} on.click={game.clear()}>
        <Icon name={icons.trash_2}/>"Clear"
      </button>
      if not game.is_building { <HintButton/> }
    </div>
  </div>
}

view HintButton() {
  live maker = if game.origin is none { "postmaster" } else { "author" }

  <button
    class="ghost"
    data-tip="The {@maker}’s ramps are penciled in, one at a time"
    on.click={hints.show_next_or_hide()}
  >
    <Icon name={icons.lightbulb}/>
    if hints.are_all_shown { "Hide" } else { "Hint" }
  </button>
}
