// One panel in the drawing of a call, with the cords that the player has ticked.
import ./game
import ./layout { Layout }
import ./wiring { Cord, Leg, Socket, sockets }

pub view Plate(layout: Layout, index: Size, leg: Leg) {
  (center, width) = (layout.center(index), layout.panel_width())
  (left, right) = if leg.is_backward { ("out", "in") } else { ("in", "out") }

  <g id="leg-{index + 1}" class="panel-{leg.panel.name}">
    <rect
      class="plate"
      x={center - width / 2.0}
      y="7"
      width={width}
      height={layout.height() - 14.0}
      rx="7"
    />
    <text class="name" x={center} y={(layout.caption_row() + 4.0) / 2.0}>
      {leg.panel.title}
      if leg.is_backward {
        <tspan class="backward">
          if layout.scale != :narrow { " backward" } else { " back" }
        </tspan>
      }
    </text>
    <text class="caption" x={layout.entry(index, 1).x} y={layout.caption_row()}>{left}</text>
    <text class="caption" x={layout.exit(index, 1).x} y={layout.caption_row()}>{right}</text>
    if game.traced.is_in_gap(index) {
      <text class="question" x={center} y={(layout.row(3) + layout.row(4)) / 2.0}>"?"</text>
    }
    for from in sockets {
      to = game.sheet.follow(leg, from) else continue
      <TickedCord layout={layout} index={index} leg={leg} from={from} to={to}/>
    }
    <Possibilities layout={layout} index={index}/>
    if game.traced.is_in_gap(index) {
      <BlamedCrosses layout={layout} index={index} leg={leg}/>
    }
  </g>
}

view TickedCord(layout: Layout, index: Size, leg: Leg, from: Socket, to: Socket) {
  path = layout.path_across(index, from, to)
  is_used = game.traced.hops.any(hop => hop.index == index and hop.from == from)
  is_blamed = (is_used or game.traced.is_in_gap(index)) and is_to_blame(leg.cord(from, to))

  <g class="cord" class.used={is_used} class.blamed={is_blamed} class.solved={game.is_solved}>
    <path class="shadow" d={path}/>
    <path class="cloth" d={path}/>
    <path class="braid" d={path}/>
  </g>
}

// The drawing only marks the cords that stand in the way of the call that it shows.
fn is_to_blame(cord: Cord) -> Bool { game.is_contradicted(game.selected) and game.is_blamed(cord) }

view BlamedCrosses(layout: Layout, index: Size, leg: Leg) {
  for from in sockets {
    for to in sockets {
      cord = leg.cord(from, to)
      if game.sheet.sign_at(cord) == :cross and is_to_blame(cord) {
        <path class="crossed" d={layout.path_across(index, from, to)}/>
      }
    }
  }
}

// In a gap of two legs, dotted lines show each cord that the sheet still allows.
view Possibilities(layout: Layout, index: Size) {
  if game.traced.gap() != 2 { return }

  span = game.traced.span(game.call)

  for middle in sockets {
    if index == game.traced.start and game.sheet.allows(span.cord_into(middle)) {
      <path class="possible" d={layout.path_across(index, span.from, middle)}/>
    }
    if index == game.traced.start + 1 and game.sheet.allows(span.cord_out_of(middle)) {
      <path class="possible" d={layout.path_across(index, middle, span.to)}/>
    }
  }
}
