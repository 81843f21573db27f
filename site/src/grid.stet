// One panel's wiring grid, with a row for each input and a column for each output.
import icons { Icon }
import ./game
import ./hints
import ./keys
import ./sheet { Mark, Sheet, Sign }
import ./wiring { Cord, Panel, Socket, socket_count, sockets }
import ./wording { cord_name }

// A cell that's `ruled_out` is blank, but shares a row or a column with a tick.
table Look  | label: Str {
  blank     | "blank"
  ticked    | "ticked"
  crossed   | "crossed"
  ruled_out | "ruled out"
}

fn look_of(sheet: Sheet, cord: Cord) -> Look {
  match sheet.sign_at(cord) {
    some(:tick) => :ticked
    some(:cross) => :crossed
    none => if sheet.allows(cord) { :blank } else { :ruled_out }
  }
}

fn cell_id(cord: Cord) -> HtmlName { "cell-{cord.panel.name}-{cord.input}-{cord.output}" }

var last_pressed: Cord? = none

pub fn last_pressed_id() -> HtmlName? { cell_id(try @last_pressed) }

// The cell that's so many rows down and columns to the right, if that's in the grid.
fn neighbor(cord: Cord, down: Int, right: Int) -> Cord? {
  Cord {
    ..cord,
    input: try Socket.of(cord.input + down),
    output: try Socket.of(cord.output + right),
  }
}

pub view Grid(panel: Panel) {
  // The Tab key stops at just this cell of the grid.
  var cursor = Cord { panel, input: 1, output: 1 }

  <section class="panel panel-{panel.name}">
    <header>
      <h2>"{panel.title} panel"</h2>
      <span class="count">"{game.sheet.cord_count(panel)} of {socket_count}"</span>
    </header>
    <table role="grid" aria-label="{panel.title} panel">
      <thead>
        <tr>
          <th class="corner"><span>"out"</span><span>"in"</span></th>
          for output in sockets { <th scope="col">"{output}"</th> }
        </tr>
      </thead>
      <tbody>
        for input in sockets {
          <tr>
            <th scope="row">"{input}"</th>
            for output in sockets {
              cord = Cord { panel, input, output }
              <td><Cell cord={cord} is_cursor={cord == @cursor} on.enter={@cursor = cord}/></td>
            }
          </tr>
        }
      </tbody>
    </table>
  </section>
}

view Cell(cord: Cord, is_cursor: Bool, on.enter) {
  live look = look_of(game.sheet, cord)

  fn write(sign: Sign) {
    @last_pressed = cord
    game.toggle(Mark { cord, sign })
  }

  fn press(event: KeyEvent) {
    pressed = keys.press_in_cell(event) else return
    match pressed {
      :write(sign) => write(sign)
      :step(down, right) => Window.focus(cell_id(neighbor(cord, down, right) else return))
    }
  }

  <button
    id={cell_id(cord)}
    class="plain cell"
    class.on-route={game.traced.hops.any(hop => hop.cord == cord)}
    class.blamed={game.is_blamed(cord)}
    class.hinted={hints.is_hinted(cord)}
    data-look={@look.name}
    tabindex={if is_cursor { 0 } else { -1 }}
    aria-label="{cord_name(cord)}, {@look.label}"
    on.focus={on.enter()}
    on.click={write(if event.shift { game.pen.opposite() } else { game.pen })}
    on.contextmenu.prevent={write(game.pen.opposite())}
    on.keydown={press(event)}
  >
    match @look {
      :ticked => <Icon name={icons.check}/>
      :crossed | :ruled_out => <Icon name={icons.x}/>
      :blank => <Icon name={if game.pen == :tick { icons.check } else { icons.x }}/>
    }
  </button>
}
