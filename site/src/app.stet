// The Crossed Switchboard: deduce how three telephone panels are wired, from a notebook of calls.
import widgets/toasts
import widgets/tooltips
import ./board { Board }
import ./game
import ./grid { Grid }
import ./notebook { Notebook }
import ./picker { Picker }
import ./status { Status }
import ./tools { Tools }
import ./wiring { Panel }

view Page() {
  <div class="exchange dark">
    <header>
      <hgroup>
        <h1>"The Crossed Switchboard"</h1>
        <p>"Three panels, eighteen hidden cords. Work them out from the calls."</p>
      </hgroup>
      <div class="controls"><Picker/></div>
    </header>
    <main>
      <Notebook/>
      <div class="desk">
        // A cord that's in hand belongs to one call, so the drawing starts afresh for each.
        <Board key={(game.edition, game.selected)}/>
        <Status/>
        <div class="grids">
          for panel in Panel.all { <Grid panel={panel}/> }
        </div>
        <Tools/>
      </div>
    </main>
    <toasts.ToastList/>
    <tooltips.Tooltips/>
  </div>
}
