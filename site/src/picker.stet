// Chooses a shift and one of its numbered notebooks.
import browser
import icons { Drawing, Icon }
import widgets/toasts
import ./address { address_of }
import ./game
import ./setter { Edition, Shift }
import ./wording { solved_phrase }

table shift_icon(shift: Shift) -> Drawing {
  :day     => icons.sun
  :evening => icons.sunset
  :night   => icons.moon
}

table shift_tip(shift: Shift) -> Str {
  :day     => "Gentle: one missing cord at a time"
  :evening => "Harder: some calls hide two cords at once"
  :night   => "Hardest: you’ll need your crosses"
}

pub view Picker() {
  <div class="segmented" role="group" aria-label="Shift">
    for shift in Shift.all {
      <button
        aria-pressed={game.edition.shift == shift}
        data-tip={shift_tip(shift)}
        on.click={game.open_shift(shift)}
      >
        <Icon name={shift_icon(shift)}/>{shift.title}
      </button>
    }
  </div>
  <div class="stepper">
    <Turn label="Previous notebook" icon={icons.chevron_left} to={game.edition.plus(-1)}/>
    <span class="edition">"No. {game.edition.number}"</span>
    if game.record.is_solved {
      label = "Solved {solved_phrase(game.record)}"
      <span class="seal" role="img" aria-label={label} data-tip={label}>
        <Icon name={icons.badge_check}/>
      </span>
    }
    <Turn label="Next notebook" icon={icons.chevron_right} to={game.edition.plus(1)}/>
  </div>
  <button
    class="ghost icon"
    aria-label="Copy a link to this puzzle"
    data-tip="Copy a link to this puzzle"
    on.click={copy_link()}
  >
    <Icon name={icons.link}/>
  </button>
}

view Turn(label: Str, icon: Drawing, to: Edition?) {
  <button
    class="ghost icon"
    aria-label={label}
    data-tip={label}
    disabled={to is none}
    on.click={game.open(to else return)}
  >
    <Icon name={icon}/>
  </button>
}

action copy_link() {
  skip if running

  link = "{window.location.origin}{window.location.pathname}{address_of(game.edition)}"
  if await Clipboard.write(link) {
    toasts.show("Link copied. It opens this puzzle, without your marks.")
  } else {
    toasts.show("This browser wouldn’t copy the link: {link}", kind: :error, duration: 0s)
  }
}
