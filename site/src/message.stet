// The message, which gives a hint, a contradiction or the win, or else says how the call stands.
import icons { Drawing, Icon }
import ./advice { Advice }
import ./checker
import ./contradiction { Contradiction }
import ./game
import ./hints
import ./keys { ignore_held_enter }
import ./saving
import ./setter { Shift }
import ./sheet { Mark }
import ./wording

pub view Message() {
  <div role="status" tabindex="-1">
    if hints.advice is some(advice) {
      <HintMessage advice={advice}/>
    } else if game.contradiction is some(found) {
      <ContradictionMessage found={found}/>
    } else if game.is_solved {
      <WinMessage/>
    } else if game.connected_count == game.traces.size {
      <LastCordsMessage/>
    } else {
      <CallMessage/>
    }
  </div>
}

view CallMessage() {
  is_connected = game.traced.is_connected()

  <Card
    tone={if is_connected { :good } else { :plain }}
    icon={if is_connected { icons.bell_ring } else { icons.phone_call }}
    title={
      if is_connected {
        "Call {game.selected + 1} gets through."
      } else {
        "Call {game.selected + 1}."
      }
    }
    text={wording.progress_sentence(game.call, game.traced)}
  >
    <button
      class.primary={is_connected}
      disabled={game.next_open_call() is none}
      on.click={game.select_next_open()}
    >
      "Next call"
    </button>
  </Card>
}

view LastCordsMessage() {
  <Card
    tone={:good}
    icon={icons.bell_ring}
    title="Every call gets through."
    text="The cords that no call used can only go one way. Tick the cells that are left."
  />
}

view WinMessage() {
  found =
    "You’ve found all eighteen cords, and no other wiring fits these {game.traces.size} calls."
  record = wording.solved_phrase(game.record)
  outcome = if saving.is_win_saved(game.edition) {
    "Logged as solved {record}."
  } else {
    "Solved {record}, but that couldn’t be saved on this device."
  }

  <Card
    tone={:good}
    icon={icons.party_popper}
    title="The switchboard is mapped!"
    text="{found} {outcome}"
  >
    if Shift.all.get(Int(game.edition.shift) + 1) is some(harder) {
      <button on.click={game.open_shift(harder)}>"Try the {harder.name} shift"</button>
    }
    if checker.next_unsolved_after(game.edition) is some(next) {
      <button class="primary" on.click={game.open(next)}>"Play No. {next.number}"</button>
    }
  </Card>
}

view ContradictionMessage(found: Contradiction) {
  marks = Set.of(found.marks).map(it => it)
  sentence = wording.contradiction_sentence(found, game.sheet, game.puzzle.calls)
  verdict = if marks.size == 1 { "This mark must go:" } else { "One of these must go:" }

  <Card
    tone={:bad}
    icon={icons.triangle_alert}
    title="Crossed wires!"
    text="{sentence} {verdict}"
    marks={marks}
  >
    if found.trouble is :call(index) and index != game.selected {
      <button on.click={game.select(index)}>"Trace call {index + 1}"</button>
    }
  </Card>
}

view HintMessage(advice: Advice) {
  <Card
    tone={:hint}
    icon={icons.lightbulb}
    title="Hint."
    text={if hints.is_explained { advice.reasoning } else { advice.nudge }}
    marks={if hints.is_explained { advice.marks } else { [] }}
  >
    <button
      on.click={if hints.is_explained { hints.follow() } else { hints.ask() }}
      on.keydown={ignore_held_enter(event)}
    >
      if not hints.is_explained {
        "Explain"
      } else if advice.hint is :mistake(_) {
        "Rub it out"
      } else {
        "Write it in"
      }
    </button>
    <button class="ghost icon" aria-label="Close the hint" on.click={hints.close()}>
      <Icon name={icons.x}/>
    </button>
  </Card>
}

type Tone = plain | good | bad | hint

// The children are the message's buttons.
view Card(
  tone: Tone,
  icon: Drawing,
  title: Str,
  text: Str,
  marks: [Mark] = [],
  children: view() = view() {},
) {
  <div class="message" data-tone={tone.name}>
    <Icon name={icon}/>
    // A long message scrolls, and the next starts from its top.
    <p key={text}>
      <strong>{title}</strong>
      " {text}"
      for position, mark in marks key position { " " <MarkTag mark={mark}/> }
    </p>
    <div class="actions">children()</div>
  </div>
}

view MarkTag(mark: Mark) {
  <span class="mark panel-{mark.cord.panel.name}">
    "{if mark.sign == :tick { "✓" } else { "✗" }} {wording.cord_name(mark.cord)}"
  </span>
}
