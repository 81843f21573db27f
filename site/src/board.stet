// Draws the chosen call as it passes through its panels, lit as far as the ticked cords take it.
import icons { Icon }
import ./game
import ./hand { Plug, cord_between, plug_near }
import ./layout { Layout, Point, Scale, cord_path }
import ./plate { Plate }
import ./subscribers { subscriber_at }
import ./wiring { Leg, Socket, sockets }
import ./wording { call_sentence, gap_sentence }

fn scale_for_window() -> Scale {
  (width, height) = Window.size()
  if width < 640 { :narrow } else if height < 740 { :low } else { :wide }
}

pub view Board() {
  var scale = scale_for_window()
  live layout = Layout { scale: @scale, leg_count: game.call.legs.size }

  // The socket that a loose cord hangs from, and where its other end is.
  var held: Plug? = none
  var pointer = Point { x: 0.0, y: 0.0 }

  fn press(event: PointerEvent) {
    @pointer = @layout.point_at(event)
    target = if event.button == 0 { plug_near(@layout, @pointer) } else { none }
    @held = if target == @held or plug_into(target) { none } else { target }
  }

  // Letting go on the socket where the cord was picked up keeps it in hand, for a second press.
  fn release(event: PointerEvent) {
    target = plug_near(@layout, @layout.point_at(event))
    if target == @held { return }
    _ = plug_into(target)
    @held = none
  }

  fn plug_into(target: Plug?) -> Bool {
    (some(from), some(to)) = (@held, target) else return false
    game.plug(cord_between(game.call, from, to) else return false)
    true
  }

  task follow_window {
    loop {
      await Window.wait_for(["resize"])
      @scale = scale_for_window()
    }
  }

  <svg
    class="board scale-{@scale.name}"
    class.solved={game.is_solved}
    viewBox="0 0 {@scale.width} {@layout.height()}"
    role="img"
    aria-label="Call {game.selected + 1}. {call_sentence(game.call)} {gap_sentence(game.call, game.traced)}"
    on.pointerdown={press(event)}
    on.pointermove={if @held is not none { @pointer = @layout.point_at(event) }}
    on.pointerup={release(event)}
    on.pointercancel={@held = none}
    on.pointerleave={if not event.touch and not event.pen { @held = none }}
  >
    <Wires layout={@layout}/>
    for index, leg in game.call.legs key index { <Plate layout={@layout} index={index} leg={leg}/> }
    <Current layout={@layout}/>
    if @held is some(plug) {
      <path
        class="loose panel-{game.call.legs[plug.index].panel.name}"
        d={cord_path(plug.place_in(@layout), @pointer)}
      />
    }
    for index, leg in game.call.legs key index {
      <Sockets layout={@layout} index={index} leg={leg} held={@held}/>
    }
    for socket in sockets { <Ends layout={@layout} socket={socket}/> }
  </svg>
}

// The fixed wires that run from each line to its subscriber, behind the panels.
view Wires(layout: Layout) {
  for socket in sockets {
    (line, lamp) = (layout.line(socket), layout.lamp(socket))
    <line class="wire" x1={line.x} y1={line.y} x2={lamp.x} y2={lamp.y}/>
  }
  <text class="caption" x={layout.line(1).x} y={layout.caption_row()}>"line"</text>
  <text class="caption" x={layout.lamp(1).x} y={layout.caption_row()}>"rings"</text>
}

// A path's key is its shape, so the light runs along it afresh whenever the trace changes.
view Current(layout: Layout) {
  ahead = layout.path_ahead(game.call, game.traced)

  <path class="current ahead" key={ahead} d={ahead} pathLength="1"/>
  if layout.path_behind(game.call, game.traced) is some(behind) {
    <path class="current behind" key={behind} d={behind} pathLength="1"/>
  }
}

view Sockets(layout: Layout, index: Size, leg: Leg, held: Plug?) {
  grip = if held?.index == index { held } else { none }
  traced = game.traced

  <g class="sockets panel-{leg.panel.name}">
    for socket in sockets {
      <Round
        at={layout.entry(index, socket)}
        radius={layout.scale.radius}
        number={socket}
        id="entry-{index + 1}-{socket}"
        class.offered={grip?.is_entry == false}
        class.plugged={game.sheet.follow(leg, socket) is not none}
        class.waiting={index == traced.start and socket == traced.from}
      />
      <Round
        at={layout.exit(index, socket)}
        radius={layout.scale.radius}
        number={socket}
        id="exit-{index + 1}-{socket}"
        class.offered={grip?.is_entry == true}
        class.plugged={game.sheet.follow(leg.reversed(), socket) is not none}
        class.waiting={traced.gap() > 0 and index + 1 == traced.end and socket == traced.to}
      />
    }
  </g>
}

// One row's line, on the left, and its subscriber's lamp, on the right.
view Ends(layout: Layout, socket: Socket) {
  (lamp, radius, subscriber) = (layout.lamp(socket), layout.scale.radius, subscriber_at(socket))
  is_reached = game.traced.gap() == 0 and game.traced.from == socket

  <Round
    at={layout.line(socket)}
    radius={radius}
    number={socket}
    id="line-{socket}"
    class.calling={socket == game.call.line}
  />
  <g
    class="subscriber"
    style.--turn={socket}
    class.wanted={socket == game.call.rings}
    class.reached={is_reached}
  >
    <Round at={lamp} radius={radius} number={socket} id="lamp-{socket}" class="lamp"/>
    <g transform="translate({lamp.x + radius * 2.6} {lamp.y})">
      <g class="portrait">
        <Icon name={subscriber.icon} x="-9" y="-9" width="18" height="18"/>
      </g>
      if layout.scale != :narrow { <text class="who" x="17">{subscriber.name}</text> }
    </g>
  </g>
}

view Round(at: Point, radius: F64, number: Socket, ...g) {
  <g class="round" ...>
    <circle cx={at.x} cy={at.y} r={radius}/>
    <text x={at.x} y={at.y}>"{number}"</text>
  </g>
}
