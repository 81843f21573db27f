// Small values that several test files share.
import ./sheet { Mark }
import ./wiring { Call, Cord, Leg, Panel, Socket, Wiring }

pub const red = Leg { panel: :red }
pub const blue = Leg { panel: :blue }
pub const green = Leg { panel: :green }

pub fn cord(panel: Panel, input: Socket, output: Socket) -> Cord { Cord { panel, input, output } }

pub fn call(line: Socket, legs: [Leg], rings: Socket) -> Call { Call { line, legs, rings } }

// Red moves each call on by one socket. Blue and green follow no pattern.
pub fn sample_wiring() -> Wiring {
  Wiring.of([[2, 3, 4, 5, 6, 1], [3, 1, 6, 2, 5, 4], [6, 4, 1, 3, 2, 5]]) else panic("a bad sample")
}

pub fn tick(panel: Panel, input: Socket, output: Socket) -> Mark {
  Mark { cord: cord(panel, input, output), sign: :tick }
}

pub fn cross(panel: Panel, input: Socket, output: Socket) -> Mark {
  Mark { cord: cord(panel, input, output), sign: :cross }
}
