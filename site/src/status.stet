// The strip under the drawing, which says where things stand.
import icons { Drawing, Icon }
import ./game
import ./wording

pub view Status() {
  <div class="status-strip" role="status"><Progress/></div>
}

view Progress() {
  is_connected = game.traced.is_connected()

  <Message
    tone={if is_connected { :good } else { :plain }}
    icon={if is_connected { icons.bell_ring } else { icons.phone_call }}
    title={
      if is_connected {
        "Call {game.selected + 1} gets through."
      } else {
        "Call {game.selected + 1}."
      }
    }
    text={wording.progress_sentence(game.call, game.traced)}
  >
    <button class.primary={is_connected} on.click={game.select_next_open()}>"Next call"</button>
  </Message>
}

type Tone = plain | good

// The children are the message's buttons.
view Message(tone: Tone, icon: Drawing, title: Str, text: Str, children: view()) {
  <div class="message" data-tone={tone.name}>
    <Icon name={icon}/>
    <p><strong>{title}</strong>" {text}"</p>
    <div class="actions">children()</div>
  </div>
}
