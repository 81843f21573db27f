// The row of tools under the grids.
import icons { Icon }
import ./game
import ./hints
import ./keys { ignore_held_enter }
import ./sheet { Sheet }

pub view Tools() {
  <div class="tools">
    <div class="segmented" role="group" aria-label="Pen">
      <button aria-pressed={game.pen == :tick} on.click={game.choose_pen(:tick)}>
        <Icon name={icons.check}/>"Tick"
      </button>
      <button aria-pressed={game.pen == :cross} on.click={game.choose_pen(:cross)}>
        <Icon name={icons.x}/>"Cross"
      </button>
    </div>
    <small>"Right-click to {game.pen.opposite().name}."</small>
    <button
      class="ghost icon"
      aria-label="Undo"
      data-tip="Undo"
      disabled={not game.can_undo}
      on.click={game.undo()}
    >
      <Icon name={icons.undo_2}/>
    </button>
    <button
      class="ghost icon"
      aria-label="Redo"
      data-tip="Redo"
      disabled={not game.can_redo}
      on.click={game.redo()}
    >
      <Icon name={icons.redo_2}/>
    </button>
    <button
      class="ghost icon"
      aria-label="Clear the grids"
      data-tip="Clear the grids"
      disabled={game.sheet == Sheet.blank()}
      on.click={game.clear()}
    >
      <Icon name={icons.eraser}/>
    </button>
    <button disabled={game.is_solved} on.click={hints.ask()} on.keydown={ignore_held_enter(event)}>
      <Icon name={icons.lightbulb}/>"Hint"
    </button>
  </div>
}
