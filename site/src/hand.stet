// Plugging in a cord on the drawing, by dragging between two sockets or pressing each in turn.
import ./layout { Layout, Point }
import ./wiring { Call, Cord, Socket, sockets }

// A socket in the drawing. `index` is its leg's place in the call.
pub data Plug { index: Size, is_entry: Bool, socket: Socket }

pub fn Plug.place_in(self, layout: Layout) -> Point {
  if @is_entry { layout.entry(@index, @socket) } else { layout.exit(@index, @socket) }
}

// Where a finger could be on either of two panels' sockets, it's on the nearer.
pub fn plug_near(layout: Layout, point: Point) -> Plug? {
  var plugs = List<Plug>()
  for index in 0..layout.leg_count {
    for socket in sockets {
      plugs.push(Plug { index, is_entry: true, socket })
      plugs.push(Plug { index, is_entry: false, socket })
    }
  }

  nearest = try plugs.min_by(plug => plug.place_in(layout).distance_to(point))
  if nearest.place_in(layout).distance_to(point) <= 2.0 * layout.scale.radius {
    nearest
  } else {
    none
  }
}

// A cord can only join the two sides of one panel.
pub fn Plug.faces(self, other: Plug) -> Bool {
  @index == other.index and @is_entry != other.is_entry
}

pub fn cord_between(call: Call, held: Plug, target: Plug) -> Cord? {
  if not held.faces(target) { return none }
  (entry, exit) = if held.is_entry { (held, target) } else { (target, held) }
  call.legs[held.index].cord(entry.socket, exit.socket)
}
