// The player's three grids of ticks and crosses.
import ./wiring { Cord, Jack, Leg, Panel, Socket, Wiring, all_cords, all_jacks, sockets }

pub type Sign = tick | cross

pub fn Sign.opposite(self) -> Sign {
  if self == :tick { :cross } else { :tick }
}

// A tick says that a cord is there, and a cross says that it isn't.
pub data Mark { cord: Cord, sign: Sign }

pub fn Mark.is_true_of(self, wiring: Wiring) -> Bool { wiring.has(@cord) == (@sign == :tick) }

// A cord is ruled out by its own cross, or by a tick on another cord that needs one of its sockets.
pub spec fn Mark.rules_out(self, cord: Cord) -> Bool {
  if @sign == :cross { @cord == cord } else { @cord.clashes_with(cord) }
}

type Grids = [[[Sign?; 6]; 6]; 3]

fn sign_in(grids: Grids, cord: Cord) -> Sign? {
  grids[Int(cord.panel)][cord.input - 1][cord.output - 1]
}

pub type Sheet { grids: Grids }
  // No socket ever holds two cords.
  claim every a: Cord, b: Cord {
    if sign_in(@grids, a) == :tick and sign_in(@grids, b) == :tick { not a.clashes_with(b) }
  }

pub fn Sheet.blank() -> Sheet {
  claim every cord: Cord { result.sign_at(cord) is none }

  Sheet { grids: [[[none; 6]; 6]; 3] }
}

pub fn Sheet.sign_at(self, cord: Cord) -> Sign? { sign_in(@grids, cord) }

pub fn Sheet.is_ticked(self, cord: Cord) -> Bool { @sign_at(cord) == :tick }

pub fn Sheet.has(self, mark: Mark) -> Bool { @sign_at(mark.cord) == mark.sign }

pub fn Sheet.marks(self) -> List<Mark> {
  claim every mark: Mark { result.has(mark) == @has(mark) }

  all_cords().filter_map(cord => @sign_at(cord).map(sign => Mark { cord, sign }))
}

// Every mark on the sheet is right about this wiring.
pub spec fn Sheet.is_true_of(self, wiring: Wiring) -> Bool {
  every cord: Cord {
    if @sign_at(cord) is some(sign) { wiring.has(cord) == (sign == :tick) }
  }
}

// Where the ticked cord that begins at `from` comes out, if there is one.
pub fn Sheet.follow(self, leg: Leg, from: Socket) -> Socket? {
  claim every to: Socket { @is_ticked(leg.cord(from, to)) == (result == to) }

  for to in 1..=6 {
    if @is_ticked(leg.cord(from, to)) { return to }
  }

  none
}

// A mark on the sheet that rules this cord out.
pub fn Sheet.obstacle(self, cord: Cord) -> Mark? {
  claim if result is some(mark) { @has(mark) and mark.rules_out(cord) }
  claim if result is none {
    @sign_at(cord) != :cross and every other: Cord {
      if @is_ticked(other) { not other.clashes_with(cord) }
    }
  }

  if @sign_at(cord) is some(sign) {
    return if sign == :cross { Mark { cord, sign } } else { none }
  }

  forward = Leg { panel: cord.panel }
  if @follow(forward, cord.input) is some(output) {
    return Mark { cord: Cord { ..cord, output }, sign: :tick }
  }

  input = try @follow(forward.reversed(), cord.output)
  Mark { cord: Cord { ..cord, input }, sign: :tick }
}

// Nothing on the sheet rules this cord out.
pub fn Sheet.allows(self, cord: Cord) -> Bool {
  claim result
    == (@sign_at(cord) != :cross
      and every other: Cord { not (@is_ticked(other) and other.clashes_with(cord)) })
  claim every wiring: Wiring {
    if @is_true_of(wiring) and wiring.has(cord) { result }
  }

  @obstacle(cord) is none
}

// The sheet says as much already. A tick stands for the crosses in its row and column.
pub fn Sheet.knows(self, mark: Mark) -> Bool {
  if mark.sign == :tick { @is_ticked(mark.cord) } else { not @allows(mark.cord) }
}

pub fn Sheet.erase(edit self, cord: Cord) {
  claim every other: Cord {
    @sign_at(other) == if other == cord { none } else { old @sign_at(other) }
  }

  @grids[Int(cord.panel)][cord.input - 1][cord.output - 1] = none
}

// Writes over whatever the cell held. A tick unplugs the cords that were in its two sockets.
pub fn Sheet.write(edit self, mark: Mark) {
  claim @has(mark)
  claim every other: Cord {
    if other != mark.cord {
      is_unplugged = mark.sign == :tick and old @is_ticked(other) and other.clashes_with(mark.cord)
      @sign_at(other) == if is_unplugged { none } else { old @sign_at(other) }
    }
  }

  cord = mark.cord
  if mark.sign == :tick {
    forward = Leg { panel: cord.panel }
    if @follow(forward, cord.input) is some(output) { @erase(Cord { ..cord, output }) }
    if @follow(forward.reversed(), cord.output) is some(input) { @erase(Cord { ..cord, input }) }
  }

  @grids[Int(cord.panel)][cord.input - 1][cord.output - 1] = mark.sign
}

// Writes or rubs out each cell in which `after` differs from `before`.
pub fn Sheet.repeat_move(edit self, before: Sheet, after: Sheet) {
  claim every cord: Cord {
    @sign_at(cord) == sign_after_move(old self, before, after, cord, all_cords())
  }

  for position, cord in all_cords() {
    invariant every cell: Cord {
      @sign_at(cell) == sign_after_move(old self, before, after, cell, all_cords()[..position])
    }

    if after.sign_at(cord) == before.sign_at(cord) { continue }
    if after.sign_at(cord) is some(sign) { @write(Mark { cord, sign }) } else { @erase(cord) }
  }
}

// What a cell of `start` holds once a move has been repeated on the cells in `done`.
spec fn sign_after_move(
  start: Sheet,
  before: Sheet,
  after: Sheet,
  cell: Cord,
  done: [Cord],
) -> Sign? {
  if done.has(cell) and after.sign_at(cell) != before.sign_at(cell) { return after.sign_at(cell) }
  is_unplugged = start.is_ticked(cell) and any other in done {
    after.is_ticked(other) and not before.is_ticked(other) and other.clashes_with(cell)
  }

  if is_unplugged { none } else { start.sign_at(cell) }
}

pub fn Sheet.of(marks: [Mark]) -> Sheet {
  var sheet = Sheet.blank()
  for mark in marks { sheet.write(mark) }
  sheet
}

// How many of a panel's six cords are ticked.
pub fn Sheet.cord_count(self, panel: Panel) -> Int {
  sockets.count(input => @follow(Leg { panel }, input) is not none)
}

// Every socket of every panel has its cord.
pub fn Sheet.is_full(self) -> Bool {
  claim result == every jack: Jack { @follow(jack.leg, jack.socket) is not none }

  all_jacks().all(jack => @follow(jack.leg, jack.socket) is not none)
}

// The sheet ticks all of this wiring's cords, and no others.
pub spec fn Sheet.spells(self, wiring: Wiring) -> Bool {
  every cord: Cord { @is_ticked(cord) == wiring.has(cord) }
}

pub proof fn full_sheet_spells_its_wiring(sheet: Sheet, wiring: Wiring) {
  claim if sheet.is_true_of(wiring) { sheet.is_full() == sheet.spells(wiring) }

  if not sheet.is_true_of(wiring) { return }
  prove every cord: Cord {
    if sheet.is_full() and wiring.has(cord) { sheet.is_ticked(cord) }
  } by {
    jack = Jack { leg: Leg { panel: cord.panel }, socket: cord.input }
    prove all_jacks().has(jack)
    if sheet.follow(jack.leg, jack.socket) is some(output) {
      at_cord(sheet, wiring, jack.cord_to(output))
    }
  }

  prove every jack: Jack {
    if sheet.spells(wiring) { sheet.follow(jack.leg, jack.socket) is not none }
  } by {
    at_cord(sheet, wiring, jack.cord_to(wiring.exit(jack.leg, jack.socket)))
  }
}

// Points the prover at the one cord that a proof needs.
proof fn at_cord(sheet: Sheet, wiring: Wiring, cord: Cord) {
  claim if sheet.is_true_of(wiring) and sheet.is_ticked(cord) { wiring.has(cord) }
  claim if sheet.spells(wiring) and wiring.has(cord) { sheet.is_ticked(cord) }
}
