// The operator's notebook, with a line for each test call.
import icons { Icon }
import ./game
import ./subscribers { subscriber_at }
import ./trace { Trace }
import ./wiring { Call, Leg }
import ./wording { call_sentence }

pub view Notebook() {
  <section id="calls" class="notebook" tabindex="-1" aria-labelledby="notebook-title">
    <header>
      <h2 id="notebook-title">"Test calls"</h2>
      if game.is_solved { <p class="stamp">"All in order"</p> }
      <span class="tally">"{game.connected_count} of {game.traces.size} get through"</span>
    </header>
    <div class="headings" aria-hidden="true">
      <span></span><span>"Line"</span><span>"went through"</span><span>"and rang"</span>
    </div>
    <ol>
      for index, call in game.puzzle.calls key index {
        <CallRow index={index} call={call} traced={game.traces[index]}/>
      }
    </ol>
  </section>
}

view CallRow(index: Size, call: Call, traced: Trace) {
  live subscriber = subscriber_at(call.rings)
  live is_contradicted = game.is_contradicted(index)
  live outcome = if @is_contradicted {
    " It’s contradicted."
  } else if traced.is_connected() {
    " It gets through."
  } else {
    ""
  }

  <li>
    <button
      id="call-{index + 1}"
      class="plain entry"
      aria-label="Call {index + 1}. {call_sentence(call)}{@outcome}"
      aria-current={if game.selected == index { "true" }}
      on.click={game.select(index)}
    >
      <span class="ordinal">"{index + 1}."</span>
      <span class="socket">"{call.line}"</span>
      <span class="legs">
        for position, leg in call.legs key position {
          <LegTag leg={leg} is_traced={not traced.is_in_gap(position)}/>
        }
      </span>
      <span class="rings"><span class="socket">"{call.rings}"</span>{@subscriber.name}</span>
      if traced.is_connected() {
        <span class="connected"><Icon name={icons.bell_ring}/></span>
      }
      if @is_contradicted {
        <span class="contradicted"><Icon name={icons.triangle_alert}/></span>
      }
    </button>
  </li>
}

// A tag points the way that the call crossed its panel, and is inked in once that leg is traced.
view LegTag(leg: Leg, is_traced: Bool) {
  <span
    class="leg panel-{leg.panel.name}"
    class.backward={leg.is_backward}
    class.traced={is_traced}
  >
    if leg.is_backward { <Icon name={icons.undo_2}/> }
    {leg.panel.name}
  </span>
}
