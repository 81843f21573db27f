// The Crossed Switchboard: deduce how three telephone panels are wired, from a notebook of calls.
import browser
import icons { Icon }
import widgets/dialog
import widgets/toasts
import widgets/tooltips
import ./advice { advice_for }
import ./bell { BellSwitch }
import ./board { Board }
import ./checker
import ./game
import ./grid { Grid }
import ./help { Help }
import ./hints
import ./keys
import ./logbook { Logbook }
import ./message { Message }
import ./notebook { Notebook }
import ./picker { Picker }
import ./play { Play }
import ./progress { Progress }
import ./saving
import ./tools { Tools }
import ./wiring { Panel }

// The puzzle changes only when the player asks for another, and never by a move, an undo or a hint.
claim never uses Play.resume except [game.playing, Picker, message.WinMessage, logbook.choose]

// Marks are only ever saved under the notebook that they were made in.
claim never uses Progress.keep except [Play.keep_in]
claim never uses Progress.merged except [saving.merge_into_backlog]

// The save is written only for a move, a hint, or opening or giving up a notebook. `checker.check`
// runs by itself, so it writes elsewhere.
claim never uses Storage.set except [saving.change, checker.check, BellSwitch]
claim never uses saving.change except [game.save, game.open, game.count_hint, game.give_up]

// No hint is shown without being counted, and only asking for one adds to a count.
claim before advice_for(_, _, _) { game.count_hint called }
claim never uses Progress.count_hint except [hints.ask]

// Nothing is given up unless the player confirms it.
claim before game.give_up(_) { dialog.confirm returned true }
claim never uses Progress.give_up except [game.give_up]

// In one column the calls are far below the grids, so there's a button that goes to each.
fn go_to(id: Str) {
  Window.focus(id)
  Window.scroll_to(id)
}

view Page() {
  // Keys don't leave a dialog, but the focus may be on a notice outside it.
  <div class="exchange dark" on.keydown={if not logbook.is_open { keys.run_shortcut(event) }}>
    <header>
      <hgroup>
        <h1>"The Crossed Switchboard"</h1>
        <p>"Three panels, eighteen hidden cords. Work them out from the calls."</p>
      </hgroup>
      <div class="picker"><Picker/></div>
      <div class="controls">
        <button class="ghost" aria-label="Logbook" on.click={logbook.open()}>
          <Icon name={icons.book_open_text}/><span class="wide-only">"Logbook"</span>
        </button>
        <BellSwitch/>
        <button class="ghost" aria-label="How to play" on.click={help.open()}>
          <Icon name={icons.circle_question_mark}/><span class="wide-only">"How to play"</span>
        </button>
      </div>
    </header>
    <main>
      <Notebook/>
      <div class="desk">
        // A cord that's in hand belongs to one call, so the drawing starts afresh for each.
        <div class="drawing">
          <Board key={(game.edition, game.selected)}/>
          <nav id="jumps" aria-label="On this page">
            <button class="ghost" on.click={go_to("grids")}>
              <Icon name={icons.grid_3x3}/>"Grids"
            </button>
            <button class="ghost" on.click={go_to("calls")}>
              <Icon name={icons.notebook_text}/>"Calls"
            </button>
          </nav>
        </div>
        <MessagePlace/>
        <div id="grids" class="grids" tabindex="-1">
          for panel in Panel.all { <Grid panel={panel}/> }
        </div>
        <div class="tools-place"><Tools/></div>
      </div>
    </main>
    <Help/>
    if logbook.is_open { <Logbook/> }
    <dialog.ConfirmDialog/>
    <toasts.ToastList/>
    <tooltips.Tooltips/>
  </div>
}

// In one column the message grows upward over the grids, so app.css is told how much room it has.
view MessagePlace() {
  var room: Int? = none

  task measure_room {
    restart on game.sheet, game.selected, hints.advice, hints.is_explained

    if is_in_one_column() { @room = room_below_pressed_cell() }
  }

  <div class="message-place" style.--room={@room}><Message/></div>
}

// app.css chooses the layout, and shows the buttons for the calls and the grids only in this one.
fn is_in_one_column() -> Bool {
  jumps = document.get_element_by_id("jumps") else return false
  window.get_computed_style(jumps).get_property_value("display") != "none"
}

// How many pixels of the window are below the cell that was last pressed, if that's in it.
fn room_below_pressed_cell() -> Int? {
  box = (try document.get_element_by_id(try grid.last_pressed_id())).get_bounding_client_rect()
  room = Window.size().1 - (try box.bottom.ceil().to_int())
  if room >= 0 { room } else { none }
}
