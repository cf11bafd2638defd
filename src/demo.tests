// Whole nights, with the board looking on.
import ./board { Board, Row }

fn Demo.board(self) -> Board { Board.of(@site, @history, @now) }

fn Board.row(self, name: Str) -> Row {
  @rows.first_where(row => row.outlook.block.name == name) else panic("there's no {name}")
}

fn Row.minutes_below_limit(self) -> Int? { @exposure.minutes_below(@outlook.block.tolerates) }

test "left alone, the cold blocks are hurt, and each was foreseen hours before" {
  var demo = Demo.new()
  while demo.now < demo.night.sunset + 180 { demo.advance() }
  early = demo.board()
  while not demo.is_over() { demo.advance() }

  hurt = demo.board().rows
    .filter(row => row.minutes_below_limit() != 0)
    .map(row => Text(row.outlook.block.name))
  expect hurt.sorted() == ["Creek cherries", "Gap cherries", "Pond peaches", "Swale apricots"]
  for name in hurt { expect early.row(name).outlook.limit_at is not none }
}

test "an adviser who does as the board says saves every block that a fan can" {
  set_time_limit(120s)
  var demo = Demo.new(), started = List<Text>()
  while not demo.is_over() {
    // The adviser looks every five minutes, so leaves up to that much early.
    if demo.board().to_come.first() is some(stop) and stop.leave_by < demo.now + 5 {
      for _ in 0..stop.travel { demo.advance() }
      demo.record(:fan(stop.machine.place.block, true))
      started.push(stop.machine.place.block)
    } else {
      for _ in 0..5 { demo.advance() }
    }
  }

  board = demo.board()
  expect started == ["Creek cherries", "Swale apricots", "House apples"]
  for name in started { expect board.row(name).minutes_below_limit() == 0 }
  expect board.row("Creek cherries").outlook.advice == :can_stop
  expect board.row("Hilltop apples").outlook.advice == :watch
}
