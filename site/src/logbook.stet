// The operator's logbook, which lists the notebooks that the player has begun and solved.
import icons { Icon }
import extra/data_table
import widgets/dialog
import widgets/tabs
import ./address { parse_number }
import ./checker
import ./game
import ./listing { Entry }
import ./record { Record }
import ./saving
import ./setter { Edition, Number, Shift, last_number }
import ./wiring { cord_total }
import ./wording { hints_phrase }

pub var is_open = false

pub fn open() { @is_open = true }

fn choose(edition: Edition) {
  game.open(edition)
  @is_open = false
}

action ask_to_give_up(edition: Edition, record: Record) {
  skip if running

  hints = match record.hints {
    some(0) => ""
    some(_) => " If you play it again, its hints will still count."
    none => " If you play it again, it will still say “hints not recorded”."
  }

  is_confirmed = await dialog.confirm(
    "Give up {edition.shift.title} {edition.number}?",
    detail: "Its marks will be rubbed out.{hints}",
    accept: "Give it up",
    decline: "Keep it",
    is_destructive: true,
  )
  if is_confirmed { game.give_up(edition) }
  focus_near(edition)
}

// If the notebook's row has gone, the focus goes to its neighbor, and a long list keeps its place.
fn focus_near(edition: Edition) {
  begun = checker.listing_of(edition.shift).begun
  match begun.first_where(it => it.number >= edition.number) else begun.last() {
    some(near) => Window.focus("give-up-{near.number}")
    none => Window.focus("logbook-title")
  }
}

pub view Logbook() {
  var shift = game.edition.shift

  <dialog.Dialog class="logbook light" aria-labelledby="logbook-title" on.close={@is_open = false}>
    <header>
      <h2 id="logbook-title" tabindex="-1" autofocus>"Logbook"</h2>
      <button class="ghost icon" aria-label="Close the logbook" on.click={@is_open = false}>
        <Icon name={icons.x}/>
      </button>
    </header>
    <tabs.Tabs
      id="logbook-shifts"
      aria-label="Logbook’s shift"
      items={Shift.all}
      selected={@shift}
      on.select={@shift = value}
    >
      view label(each) { {each.title} }
    </tabs.Tabs>
    <tabs.Panel id="logbook-shifts" class="leaf"><Leaf key={@shift} shift={@shift}/></tabs.Panel>
  </dialog.Dialog>
}

view Leaf(shift: Shift) {
  live listed = checker.listing_of(shift)

  <dl class="totals">
    <div><dt>"solved"</dt><dd>{@listed.solved.size.with_commas()}</dd></div>
    <div><dt>"unaided"</dt><dd>{@listed.unaided_count().with_commas()}</dd></div>
    <div><dt>"begun"</dt><dd>{@listed.begun.size.with_commas()}</dd></div>
  </dl>
  <NumberBox shift={shift}/>
  if @listed.unchecked > 0 {
    <p class="note">
      "Checking {@listed.unchecked.with_noun("earlier game", "earlier games")}, "
      "which will be listed in a moment."
    </p>
  }
  if not @listed.begun.is_empty() or not @listed.solved.is_empty() {
    <Entries shift={shift} entries={@listed.begun + @listed.solved}/>
  } else if @listed.unchecked == 0 {
    <p class="note blank">
      "Nothing is logged for the {shift.name} shift yet. "
      "Make a mark or ask for a hint in one of its notebooks, and it will be listed here."
    </p>
  }
}

view NumberBox(shift: Shift) {
  var typed = ""
  var is_refused = false

  fn submit() {
    if parse_number(@typed.trim()) is some(number) {
      choose(Edition { shift, number })
    } else {
      @is_refused = true
    }
  }

  <form on.submit={submit()}>
    <label for="logbook-number">"Open {shift.title} No."</label>
    <input
      id="logbook-number"
      inputmode="numeric"
      autocomplete="off"
      aria-invalid={@is_refused}
      aria-describedby={if @is_refused { "logbook-refusal" }}
      value={edit @typed}
      on.input={@is_refused = false}
    />
    <button>"Open"</button>
    if @is_refused {
      <p id="logbook-refusal" role="alert">"Enter a whole number from 1 to {last_number}."</p>
    }
  </form>
}

// Only the rows that are in view are drawn, so each is worded by its cells and not beforehand.
view Entries(shift: Shift, entries: List<Entry>) {
  live columns = [
    data_table.column("number", "Notebook", sortable: false),
    data_table.column("progress", "Progress", has_data: false),
    data_table.column("hints", "Hints", has_data: false),
    data_table.actions_column("Actions"),
  ]
  live table = data_table.table(entries, entry => "{entry.number}", @columns, is_paged: false)

  <data_table.Table table={@table} label="{shift.title} notebooks" cards={false} class="entries">
    view cell(entry, field) {
      edition = Edition { shift, number: entry.number }
      match field {
        "number" => <Open edition={edition}/>
        "progress" => <Standing edition={edition} entry={entry}/>
        "hints" => "{hints_phrase(entry.record)}"
        else => if not entry.record.is_solved { <GiveUp edition={edition} record={entry.record}/> }
      }
    }
  </data_table.Table>
}

view Open(edition: Edition) {
  <button
    class="plain row-link"
    aria-label="Open {edition.shift.title} {edition.number}"
    aria-current={if game.edition == edition { "true" }}
    on.click={choose(edition)}
  >
    "No. {edition.number}"
  </button>
}

view Standing(edition: Edition, entry: Entry) {
  if not entry.record.is_solved {
    <span>"{entry.cords} of {cord_total} cords"</span>
  } else if saving.is_win_saved(edition) {
    <span class="stamped">"Solved"</span>
  } else {
    "Solved, not saved"
  }
}

view GiveUp(edition: Edition, record: Record) {
  <button
    id="give-up-{edition.number}"
    class="plain give-up"
    aria-label="Give up {edition.shift.title} {edition.number}"
    on.click={ask_to_give_up(edition, record)}
  >
    "Give up"
  </button>
}
