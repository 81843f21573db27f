// The Crossed Switchboard: deduce how three telephone panels are wired, from a notebook of calls.
import ./notebook { Notebook }

view Page() {
  <div class="exchange dark">
    <header>
      <hgroup>
        <h1>"The Crossed Switchboard"</h1>
        <p>"Three panels, eighteen hidden cords. Work them out from the calls."</p>
      </hgroup>
    </header>
    <main>
      <Notebook/>
    </main>
  </div>
}
