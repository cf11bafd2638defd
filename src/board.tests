import ./entry { Entry }
import ./fixtures/nights { clear_night, fan_switch, history_of, northern_night, reading }
import ./fixtures/sites { small_site }
import ./units { Temperature }

fn late_evening() -> Minute { northern_night().sunset + 225 }

fn board_of(entries: [Entry]) -> Board {
  Board.of(small_site(), history_of(entries), late_evening())
}

fn Board.names(self) -> List<Text> { @rows.map(row => Text(row.outlook.block.name)) }

// Each block starts from the given temperature, under a strong inversion.
fn night_from(hollow: F64, bench: F64, ridge: F64) -> List<Entry> {
  starts = [
    ("h1", hollow),
    ("h2", hollow),
    ("b1", bench),
    ("r1", ridge),
    ("hp", 15.0),
    ("rp", 15.0),
  ]
  starts.flat_map(((sensor, start)) => clear_night(sensor, start, 0.4, late_evening()))
}

test "blocks are ordered by time left, which isn't by temperature" {
  // The Ridge is warmer than the Bench, but its buds tolerate less.
  expect board_of(night_from(20.0, 6.5, 7.0)).names() == ["Ridge", "Bench", "Hollow"]
  expect board_of(night_from(3.0, 2.0, 7.0)).names() == ["Bench", "Hollow", "Ridge"]
  expect board_of(night_from(25.0, 20.0, 30.0)).names() == ["Bench", "Hollow", "Ridge"]
}

test "with no readings, every block is still listed" {
  expect board_of([]).names() == ["Hollow", "Bench", "Ridge"]
}

test "the round starts from the adviser, and drops a fan once it's running" {
  entries = night_from(6.0, 6.0, 7.5)
  expect board_of(entries).to_come.map(stop => stop.travel) == [9, 35]

  started = fan_switch("Hollow", late_evening(), true)
  arrived = Entry { minute: late_evening(), event: :arrival("Ridge") }
  expect board_of(entries + [started]).stop_at("Ridge")?.travel == 35
  expect board_of(entries + [started, arrived]).to_come.map(stop => stop.travel) == [6]
}

type Sensor = h1 | h2 | b1 | r1 | hp | rp
type Step = report(Sensor, Temperature?) | switch_hollow(Bool)

test "whatever is reported, the round has just the recommended fans" (steps: List<(u8, Step)>) {
  entries = steps.map(((ago, step)) => match step {
    :report(sensor, value) => reading(sensor.name, late_evening() - Int(ago), value)
    :switch_hollow(is_on) => fan_switch("Hollow", late_evening() - Int(ago), is_on)
  })

  board = board_of(entries + night_from(6.0, 6.0, 7.5).filter(entry => entry.minute % 3 == 0))
  expect board.rows.size == 3
  for row in board.rows {
    due = board.stop_at(row.outlook.block.name)?.machine.due
    expect due == if row.outlook.advice is :start_fan { row.outlook.facts.due } else { none }
  }
}

test "starting a fan on time doesn't change when to leave for the next" {
  entries = night_from(6.0, 6.0, 7.5)
  started = fan_switch("Hollow", late_evening(), true)
  expect board_of(entries + [started]).to_come[0].leave_by == board_of(entries).to_come[1].leave_by
}

test "each row has its own block's cold, and only tonight's" {
  now = late_evening()
  board = board_of([
    reading("h2", now - 3, -5.0),
    reading("r1", now - 7, -1.5),
    reading("b1", now - 1440, -9.0),
  ])

  totals =
    board.rows.map(row => "{row.place.block} {row.exposure.tallies.map(tally => tally.minutes)}")
  expect totals.sorted() == ["Bench [0]", "Hollow [3, 3, 3]", "Ridge [7]"]
}

test "after the blocks that will reach their limit come those with no data, and then the rest" {
  // There's no fit, and the Hollow's fan is running, so the Ridge can't be estimated from it.
  now = late_evening()
  fan = fan_switch("Hollow", now - 1, true)
  expect board_of([fan, reading("h1", now, -3.0)]).names() == ["Hollow", "Bench", "Ridge"]
  expect board_of([fan, reading("h1", now, -1.5)]).names() == ["Bench", "Ridge", "Hollow"]
}

test "a block that will come within its margin is above one that won't" {
  now = late_evening()
  falling = clear_night("r1", 15.4, 0.6, now)
  steady = ["h1", "h2", "b1"].flat_map(sensor => clear_night(sensor, 6.0, 0.1, now))
  board = board_of(falling + steady)
  expect board.rows[0].outlook.limit_at is none and board.rows[0].outlook.facts.due is not none
  expect board.names() == ["Ridge", "Hollow", "Bench"]
}
