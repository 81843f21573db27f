// The hidden wiring of the three panels, and how a call passes through it.

pub const socket_count = 6
pub const cord_total = 3 * socket_count
pub const max_legs = 4

// Inputs, outputs, lines and subscribers share their numbers. So a call that leaves one panel at
// socket 4 enters the next at socket 4, or else rings subscriber 4.
pub type Socket = Int where 1 <= it <= socket_count

pub const sockets: List<Socket> = [1, 2, 3, 4, 5, 6]

pub table Panel | title: Str {
  red           | "Red"
  blue          | "Blue"
  green         | "Green"
}

pub data Cord { panel: Panel, input: Socket, output: Socket }

pub fn all_cords() -> List<Cord> {
  claim every cord: Cord { result.has(cord) }

  var cords = List<Cord>()
  for panel in Panel.all {
    for input in sockets {
      for output in sockets { cords.push(Cord { panel, input, output }) }
    }
  }

  cords
}

// Two different cords clash if they need the same socket.
pub fn Cord.clashes_with(self, other: Cord) -> Bool {
  @panel == other.panel and (@input == other.input) != (@output == other.output)
}

// One crossing of a panel. Going backward, a call enters at an output and leaves by an input.
pub data Leg { panel: Panel, is_backward: Bool = false }

pub fn Leg.reversed(self) -> Leg { Leg { panel: @panel, is_backward: not @is_backward } }

// The cord that would carry a call along this leg from one socket to the other.
pub fn Leg.cord(self, from: Socket, to: Socket) -> Cord {
  claim result.panel == @panel
  claim (result.input, result.output) == if @is_backward { (to, from) } else { (from, to) }

  if @is_backward { return Cord { panel: @panel, input: to, output: from } }
  Cord { panel: @panel, input: from, output: to }
}

// One socket of one panel, as the place where a leg begins. It's a row of that panel's grid if the
// leg goes forward, and a column if it goes backward.
pub data Jack { leg: Leg, socket: Socket }

pub fn Jack.cord_to(self, other_end: Socket) -> Cord { @leg.cord(@socket, other_end) }

pub fn all_jacks() -> List<Jack> {
  claim every jack: Jack { result.has(jack) }

  var jacks = List<Jack>()
  for panel in Panel.all {
    for socket in sockets {
      jacks.push(Jack { leg: Leg { panel }, socket })
      jacks.push(Jack { leg: Leg { panel, is_backward: true }, socket })
    }
  }

  jacks
}

// A test call in the notebook: where it began, the panels that it crossed, and whom it rang.
pub data Call { line: Socket, legs: List<Leg>, rings: Socket } where 1 <= legs.size <= max_legs

// For each panel, the socket at the other end of each socket's cord.
pub type Ends = [[Socket; 6]; 3]

fn are_opposite(outputs: Ends, inputs: Ends) -> Bool {
  claim result == every panel in 0..3 {
    every at in 0..socket_count {
      inputs[panel][outputs[panel][at] - 1] == at + 1
        and outputs[panel][inputs[panel][at] - 1] == at + 1
    }
  }

  for panel in 0..3 {
    for at in 0..socket_count {
      if inputs[panel][outputs[panel][at] - 1] != at + 1 { return false }
      if outputs[panel][inputs[panel][at] - 1] != at + 1 { return false }
    }
  }

  true
}

// A wiring has no method that changes it, so it's the same for every call.
pub type Wiring { outputs: Ends, inputs: Ends }
  claim are_opposite(@outputs, @inputs)

// Takes each panel's outputs in the order of its inputs, and refuses one that's used twice.
pub fn Wiring.of(outputs: Ends) -> Wiring? {
  claim if result is some(wiring) {
    every cord: Cord {
      wiring.has(cord) == (outputs[Int(cord.panel)][cord.input - 1] == cord.output)
    }
  }

  var inputs = outputs
  for panel in 0..3 {
    for input in sockets { inputs[panel][outputs[panel][input - 1] - 1] = input }
  }

  if not are_opposite(outputs, inputs) { return none }
  Wiring { outputs, inputs }
}

pub fn Wiring.has(self, cord: Cord) -> Bool {
  @outputs[Int(cord.panel)][cord.input - 1] == cord.output
}

// No two cords of a wiring share a socket.
pub proof fn cords_never_clash(wiring: Wiring) {
  claim every a: Cord, b: Cord {
    if wiring.has(a) and wiring.has(b) { not a.clashes_with(b) }
  }
}

// Where a call that enters a leg at `from` comes out.
pub fn Wiring.exit(self, leg: Leg, from: Socket) -> Socket {
  // Each input connects to exactly one output, and each output to exactly one input.
  claim every to: Socket { @has(leg.cord(from, to)) == (to == result) }

  panel = Int(leg.panel)
  if leg.is_backward { @inputs[panel][from - 1] } else { @outputs[panel][from - 1] }
}

// Where a call from `line` has got to after its first `count` legs.
pub fn Wiring.socket_after(self, line: Socket, legs: [Leg], count: Size) -> Socket {
  require count <= legs.size

  if count == 0 { return line }
  @exit(legs[count - 1], @socket_after(line, legs, count - 1))
}

// Makes a test call, and notes who answers.
pub fn Wiring.place_call(self, line: Socket, legs: [Leg]) -> Call {
  require 1 <= legs.size <= max_legs
  claim result.line == line and result.legs == legs and @fits(result)

  Call { line, legs, rings: @socket_after(line, legs, legs.size) }
}

pub fn Wiring.fits(self, call: Call) -> Bool {
  @socket_after(call.line, call.legs, call.legs.size) == call.rings
}

pub fn Wiring.fits_all(self, calls: [Call]) -> Bool { calls.all(call => @fits(call)) }

// The cord that really carries a call along one of its legs.
pub spec fn Wiring.cord_on(self, call: Call, index: Size) -> Cord {
  require index < call.legs.size

  from = @socket_after(call.line, call.legs, index)
  call.legs[index].cord(from, @exit(call.legs[index], from))
}
