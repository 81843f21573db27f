// A plain solver, written from README.md, to hold the setter against. It shares no code with the
// game's traces, sheets or deductions, and keeps only which cells are open and which are ticked.
import ./wiring { Call, Leg, Panel, Wiring }

// How much the solver may do with a call: close a gap of one cord, find the one number at which two
// missing cords meet, or also cross out the numbers at which they can't.
pub type Skill = one_cord | meeting | crosses

type Cells = [[[Bool; 7]; 7]; 3]

pub type Pencil {
  skill: Skill,
  open: Cells = [[[true; 7]; 7]; 3],
  ticked: Cells = [[[false; 7]; 7]; 3],
}

data Cell { panel: Int, input: Int, output: Int }

fn cell(leg: Leg, from: Int, to: Int) -> Cell {
  (input, output) = if leg.is_backward { (to, from) } else { (from, to) }
  Cell { panel: Int(leg.panel), input, output }
}

pub fn Pencil.new(skill: Skill) -> Pencil { Pencil { skill } }

fn Pencil.is_open(self, at: Cell) -> Bool { @open[at.panel][at.input][at.output] }

fn Pencil.is_ticked(self, at: Cell) -> Bool { @ticked[at.panel][at.input][at.output] }

// This and the next three return whether they wrote anything new.
fn Pencil.cross(edit self, at: Cell) -> Bool {
  replace(edit @open[at.panel][at.input][at.output], false)
}

fn Pencil.tick(edit self, at: Cell) -> Bool {
  if @is_ticked(at) { return false }
  @ticked[at.panel][at.input][at.output] = true
  for other in 1..=6 {
    if other != at.input { _ = @cross(Cell { ..at, input: other }) }
    if other != at.output { _ = @cross(Cell { ..at, output: other }) }
  }

  true
}

pub fn Pencil.use_call(edit self, call: Call) -> Bool {
  var first = 0, from = Int(call.line), last = call.legs.size - 1, to = Int(call.rings)
  while first <= last {
    from = only(number => @is_ticked(cell(call.legs[first], from, number))) else break
    first += 1
  }

  while first < last {
    to = only(number => @is_ticked(cell(call.legs[last], number, to))) else break
    last -= 1
  }

  if first == last { return @tick(cell(call.legs[first], from, to)) }
  if first + 1 != last or @skill == :one_cord { return false }

  var ways = List<(Cell, Cell)>(), has_written = false
  for middle in 1..=6 {
    (a, b) = (cell(call.legs[first], from, middle), cell(call.legs[last], middle, to))
    share_a_socket = a != b and a.panel == b.panel and (a.input == b.input or a.output == b.output)
    if @is_open(a) and @is_open(b) and not share_a_socket {
      ways.push((a, b))
    } else if @skill == :crosses {
      for shut in [a, b] {
        if @cross(shut) { has_written = true }
      }
    }
  }

  if ways is [(a, b)] {
    for needed in [a, b] {
      if @tick(needed) { has_written = true }
    }
  }

  has_written
}

fn Pencil.tick_last_cells(edit self) -> Bool {
  var has_written = false
  for panel in Panel.all {
    for leg in [Leg { panel }, Leg { panel, is_backward: true }] {
      for from in 1..=6 {
        to = only(number => @is_open(cell(leg, from, number))) else continue
        if @tick(cell(leg, from, to)) { has_written = true }
      }
    }
  }

  has_written
}

pub fn Pencil.work_out(edit self, calls: [Call]) {
  var has_written = true
  while has_written {
    has_written = @tick_last_cells()
    for call in calls {
      if @use_call(call) { has_written = true }
    }
  }
}

pub fn Pencil.has_found(self, wiring: Wiring) -> Bool {
  for panel in Panel.all {
    leg = Leg { panel }
    for input in 1..=6 {
      if not @is_ticked(cell(leg, input, wiring.exit(leg, input))) { return false }
    }
  }

  true
}

// The number from 1 to 6 that passes a test, if just one does.
fn only(passes: fn(Int) -> Bool) -> Int? {
  var found: Int? = none
  for number in 1..=6 {
    if not passes(number) { continue }
    if found is not none { return none }
    found = number
  }

  found
}
