// Draws the chosen call as it passes through its panels, lit as far as the ticked cords take it.
import icons { Icon }
import ./game
import ./layout { Layout, Point, Scale, cord_path }
import ./subscribers { subscriber_at }
import ./wiring { Cord, Leg, Socket, sockets }
import ./wording { call_sentence }

fn scale_for_window() -> Scale {
  if Window.size().0 < 640 { :narrow } else { :wide }
}

pub view Board() {
  var scale = scale_for_window()
  live layout = Layout { scale: @scale, leg_count: game.call.legs.size }

  task follow_window {
    loop {
      await Window.wait_for(["resize"])
      @scale = scale_for_window()
    }
  }

  <svg
    class="board scale-{@scale.name}"
    class.solved={game.is_solved}
    viewBox="0 0 {@scale.width} {@layout.height()}"
    role="img"
    aria-label="Call {game.selected + 1}. {call_sentence(game.call)}"
  >
    <Wires layout={@layout}/>
    for index, leg in game.call.legs key index { <Plate layout={@layout} index={index} leg={leg}/> }
    <Current layout={@layout} key={game.selected}/>
    for index, leg in game.call.legs key index {
      <Sockets layout={@layout} index={index} leg={leg}/>
    }
    for socket in sockets { <Ends layout={@layout} socket={socket}/> }
  </svg>
}

// The fixed wires that run from each line to its subscriber, behind the panels.
view Wires(layout: Layout) {
  for socket in sockets {
    (line, lamp) = (layout.line(socket), layout.lamp(socket))
    <line class="wire" x1={line.x} y1={line.y} x2={lamp.x} y2={lamp.y}/>
  }
  <text class="caption" x={layout.line(1).x} y={caption_y(layout)}>"line"</text>
  <text class="caption" x={layout.lamp(1).x} y={caption_y(layout)}>"rings"</text>
}

fn caption_y(layout: Layout) -> F64 { layout.row(1) - layout.scale.radius * 1.9 }

view Plate(layout: Layout, index: Size, leg: Leg) {
  is_in_gap = game.traced.is_in_gap(index)
  (center, width) = (layout.center(index), layout.panel_width())

  <g id="leg-{index + 1}" class="panel-{leg.panel.name}">
    <rect
      class="plate"
      x={center - width / 2.0}
      y="7"
      width={width}
      height={layout.height() - 14.0}
      rx="7"
    />
    <text class="name" x={center} y={(caption_y(layout) + 4.0) / 2.0}>
      {leg.panel.title}
      if leg.is_backward {
        <tspan class="backward">
          if layout.scale == :wide { " backward" } else { " ↩" }
        </tspan>
      }
    </text>
    <text class="caption" x={layout.entry(index, 1).x} y={caption_y(layout)}>
      if leg.is_backward { "out" } else { "in" }
    </text>
    <text class="caption" x={layout.exit(index, 1).x} y={caption_y(layout)}>
      if leg.is_backward { "in" } else { "out" }
    </text>
    for from in sockets {
      to = game.sheet.follow(leg, from) else continue
      path = cord_path(layout.entry(index, from), layout.exit(index, to))
      is_used = game.traced.hops.any(hop => hop.index == index and hop.from == from)
      <g
        id="cord-{index + 1}-{from}"
        class="cord"
        class.used={is_used}
        class.blamed={(is_used or is_in_gap) and is_to_blame(leg.cord(from, to))}
      >
        <path class="shadow" d={path}/>
        <path class="cloth" d={path}/>
        <path class="braid" d={path}/>
      </g>
    }
    <Possibilities layout={layout} index={index}/>
    if is_in_gap {
      <BlamedCrosses layout={layout} index={index} leg={leg}/>
    }
  </g>
}

// The drawing only marks the cords that stand in the way of the call that it shows.
fn is_to_blame(cord: Cord) -> Bool { game.is_contradicted(game.selected) and game.is_blamed(cord) }

view BlamedCrosses(layout: Layout, index: Size, leg: Leg) {
  for from in sockets {
    for to in sockets {
      cord = leg.cord(from, to)
      if game.sheet.sign_at(cord) == :cross and is_to_blame(cord) {
        <path class="crossed" d={cord_path(layout.entry(index, from), layout.exit(index, to))}/>
      }
    }
  }
}

// In a gap of two legs, dotted lines show each cord that the sheet still allows.
view Possibilities(layout: Layout, index: Size) {
  if game.traced.gap() != 2 { return }

  span = game.traced.span(game.call)

  for middle in sockets {
    if index == game.traced.start and game.sheet.allows(span.cord_into(middle)) {
      <path
        class="possible"
        d={cord_path(layout.entry(index, span.from), layout.exit(index, middle))}
      />
    }
    if index == game.traced.start + 1 and game.sheet.allows(span.cord_out_of(middle)) {
      <path
        class="possible"
        d={cord_path(layout.entry(index, middle), layout.exit(index, span.to))}
      />
    }
  }
}

// A path's key is its shape, so the light runs along it afresh whenever the trace changes.
view Current(layout: Layout) {
  ahead = layout.path_ahead(game.call, game.traced)

  <path class="current ahead" key={ahead} d={ahead} pathLength="1"/>
  if layout.path_behind(game.call, game.traced) is some(behind) {
    <path class="current behind" key={behind} d={behind} pathLength="1"/>
  }
}

view Sockets(layout: Layout, index: Size, leg: Leg) {
  traced = game.traced

  <g class="panel-{leg.panel.name}">
    for socket in sockets {
      <Round
        at={layout.entry(index, socket)}
        radius={layout.scale.radius}
        number={socket}
        id="entry-{index + 1}-{socket}"
        class.plugged={game.sheet.follow(leg, socket) is not none}
        class.waiting={index == traced.start and socket == traced.from}
      />
      <Round
        at={layout.exit(index, socket)}
        radius={layout.scale.radius}
        number={socket}
        id="exit-{index + 1}-{socket}"
        class.plugged={game.sheet.follow(leg.reversed(), socket) is not none}
        class.waiting={traced.gap() > 0 and index + 1 == traced.end and socket == traced.to}
      />
    }
  </g>
}

// One row's line, on the left, and its subscriber's lamp, on the right.
view Ends(layout: Layout, socket: Socket) {
  (lamp, radius, subscriber) = (layout.lamp(socket), layout.scale.radius, subscriber_at(socket))
  is_reached = game.traced.gap() == 0 and game.traced.from == socket

  <Round
    at={layout.line(socket)}
    radius={radius}
    number={socket}
    id="line-{socket}"
    class.calling={socket == game.call.line}
  />
  <g
    class="subscriber"
    style.--turn={socket}
    class.wanted={socket == game.call.rings}
    class.reached={is_reached}
  >
    <Round at={lamp} radius={radius} number={socket} id="lamp-{socket}" class="lamp"/>
    <g transform="translate({lamp.x + radius * 2.6} {lamp.y})">
      <g class="portrait">
        <Icon name={subscriber.icon} x="-9" y="-9" width="18" height="18"/>
      </g>
      if layout.scale == :wide { <text class="who" x="17">{subscriber.name}</text> }
    </g>
  </g>
}

view Round(at: Point, radius: F64, number: Socket, ...g) {
  <g class="round" ...>
    <circle cx={at.x} cy={at.y} r={radius}/>
    <text x={at.x} y={at.y}>"{number}"</text>
  </g>
}
