// Where things go in the drawing of a call: its lines on the left, then a panel for each leg, and
// the subscribers on the right.
import ./trace { Trace }
import ./wiring { Call, Socket }

pub data Point { x: F64, y: F64 }

pub fn Point.distance_to(self, other: Point) -> F64 { (@x - other.x).hypot(@y - other.y) }

// A short window or a phone gets a tighter drawing, so that its text needn't shrink.
pub table Scale | width: F64 | top: F64 | pitch: F64 | radius: F64 | margin: F64 | names: F64 {
  wide          | 820.0      | 66.0     | 38.0       | 12.0        | 34.0        | 122.0
  low           | 880.0      | 54.0     | 27.0       | 10.5        | 34.0        | 122.0
  narrow        | 380.0      | 54.0     | 27.0       | 9.5         | 17.0        | 42.0
}

const widest_panel = 270.0

pub data Layout { scale: Scale, leg_count: Size }

pub fn Layout.height(self) -> F64 { @row(6) + @scale.pitch * 0.9 }

// Turns a place on the drawing's element into a place in the drawing, which is centered in it.
pub fn Layout.point_at(self, event: PointerEvent) -> Point {
  zoom = min(event.width / @scale.width, event.height / @height())
  Point {
    x: (event.x - event.width / 2.0) / zoom + @scale.width / 2.0,
    y: (event.y - event.height / 2.0) / zoom + @height() / 2.0,
  }
}

pub fn Layout.row(self, socket: Socket) -> F64 { @scale.top + @scale.pitch * F64(socket - 1) }

pub fn Layout.caption_row(self) -> F64 { @row(1) - 1.9 * @scale.radius }

pub fn Layout.line(self, socket: Socket) -> Point { Point { x: @scale.margin, y: @row(socket) } }

pub fn Layout.lamp(self, socket: Socket) -> Point {
  Point { x: @scale.width - @scale.names, y: @row(socket) }
}

// The width that each leg has, with the wires that lead to it.
fn Layout.slot(self) -> F64 {
  (@lamp(1).x - @line(1).x - 3.0 * @scale.radius) / F64(@leg_count)
}

pub fn Layout.panel_width(self) -> F64 { min(@slot() * 0.9, widest_panel) }

pub fn Layout.center(self, index: Size) -> F64 {
  @line(1).x + 1.5 * @scale.radius + @slot() * (F64(index) + 0.5)
}

fn Layout.reach(self) -> F64 { @panel_width() / 2.0 - 1.4 * @scale.radius }

// A call always runs from left to right, so a panel that it crosses backward is drawn mirrored.
pub fn Layout.entry(self, index: Size, socket: Socket) -> Point {
  Point { x: @center(index) - @reach(), y: @row(socket) }
}

pub fn Layout.exit(self, index: Size, socket: Socket) -> Point {
  Point { x: @center(index) + @reach(), y: @row(socket) }
}

fn Point.in_path(self) -> Text { "{@x.to_fixed(1)} {@y.to_fixed(1)}" }

// A cord sags by a share of its length, and hangs the same way from either end.
fn curve(from: Point, to: Point) -> Text {
  (pull, sag) = ((to.x - from.x) * 0.45, (to.x - from.x).abs() * 0.09)
  first = Point { x: from.x + pull, y: from.y + sag }
  second = Point { x: to.x - pull, y: to.y + sag }
  "C{first.in_path()} {second.in_path()} {to.in_path()}"
}

pub fn cord_path(from: Point, to: Point) -> Text { "M{from.in_path()} {curve(from, to)}" }

pub fn Layout.path_across(self, index: Size, from: Socket, to: Socket) -> Text {
  cord_path(@entry(index, from), @exit(index, to))
}

// The way that the current takes from the caller's line, as far as it gets.
pub fn Layout.path_ahead(self, call: Call, traced: Trace) -> Text {
  var path = "M{@line(call.line).in_path()}"
  for hop in traced.hops.filter(it => it.index < traced.start) {
    (from, to) = (@entry(hop.index, hop.from), @exit(hop.index, hop.to))
    path.add(" L{from.in_path()} {curve(from, to)}")
  }

  last = if traced.gap() == 0 { @lamp(traced.from) } else { @entry(traced.start, traced.from) }
  "{path} L{last.in_path()}"
}

// The way back from the subscriber to the far side of the gap.
pub fn Layout.path_behind(self, call: Call, traced: Trace) -> Text? {
  if traced.gap() == 0 { return none }
  var path = "M{@lamp(call.rings).in_path()}"
  for hop in traced.hops.filter(it => it.index >= traced.end) {
    (from, to) = (@exit(hop.index, hop.to), @entry(hop.index, hop.from))
    path.add(" L{from.in_path()} {curve(from, to)}")
  }

  "{path} L{@exit(traced.end - 1, traced.to).in_path()}"
}
