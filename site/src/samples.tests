// Small values that several test files share.
import json
import ./progress { Progress }
import ./setter { Edition, Number, set_puzzle }
import ./sheet { Mark, Sheet }
import ./wiring { Call, Cord, Leg, Panel, Socket, Wiring, all_cords }

pub const red = Leg { panel: :red }
pub const blue = Leg { panel: :blue }
pub const green = Leg { panel: :green }

pub fn cord(panel: Panel, input: Socket, output: Socket) -> Cord { Cord { panel, input, output } }

pub fn call(line: Socket, legs: [Leg], rings: Socket) -> Call { Call { line, legs, rings } }

// Red moves each call on by one socket. Blue and green follow no pattern.
pub fn sample_wiring() -> Wiring {
  Wiring.of([[2, 3, 4, 5, 6, 1], [3, 1, 6, 2, 5, 4], [6, 4, 1, 3, 2, 5]]) else panic("a bad sample")
}

pub fn tick(panel: Panel, input: Socket, output: Socket) -> Mark {
  Mark { cord: cord(panel, input, output), sign: :tick }
}

pub fn cross(panel: Panel, input: Socket, output: Socket) -> Mark {
  Mark { cord: cord(panel, input, output), sign: :cross }
}

pub fn day(number: Number) -> Edition { Edition { shift: :day, number } }

pub fn answer(edition: Edition) -> Sheet {
  solution = set_puzzle(edition).solution
  Sheet.of(all_cords().filter(cord => solution.has(cord)).map(cord => Mark { cord, sign: :tick }))
}

// The sheets that a drawn move can lead to, in a notebook of the day shift. `wrong` is full too.
pub type Grids = blank | one_tick | clashing_tick | one_cross | all_but_one | wrong | right

pub fn sheet_of(grids: Grids, number: Number) -> Sheet {
  match grids {
    :blank => Sheet.blank()
    :one_tick => Sheet.of([tick(:red, 1, 1)])
    :clashing_tick => Sheet.of([tick(:red, 1, 2), tick(:blue, 1, 1)])
    :one_cross => Sheet.of([cross(:red, 1, 1)])
    :all_but_one => Sheet.of(answer(day(number)).marks()[1..])
    :wrong => answer(day(number + 1))
    :right => answer(day(number))
  }
}

// A sheet as the version before the logbook wrote it.
fn earlier_letters(sheet: Sheet) -> Text {
  all_cords()
    .map(cord => match sheet.sign_at(cord) {
      some(:tick) => "o"
      some(:cross) => "x"
      none => "."
    })
    .join("")
}

// What the version before the logbook would have saved of these games.
pub fn earlier_save(games: [(Edition, Sheet)]) -> Text {
  sheets = Map.of(games, ((it, sheet)) => ("{it.shift.name}-{it.number}", earlier_letters(sheet)))
  `{"recent":[],"sheets":` + json.encode(sheets) + "}"
}

pub fn earlier_progress(games: [(Edition, Sheet)]) -> Progress {
  json.try_decode<Progress>(earlier_save(games)) else panic("a bad sample")
}

// A save in which these notebooks of the day shift have been solved unaided, and then cleared.
pub fn solved_save(numbers: [Int]) -> Text {
  records = numbers.map(number => `"day-` + "{number}" + `":{"hints":0,"solved":true}`)
  `{"records":{` + records.join(",") + "}}"
}

// The cells of a notebook's answer, as `playing.cell` takes them.
pub fn answer_cells(edition: Edition) -> List<Text> {
  answer(edition).marks().map(it => "{it.cord.panel.name}-{it.cord.input}-{it.cord.output}")
}
