// The state of the interface. There are no ports here, so the caller says what time it is.
import zone { Zone }
import ./alarm { Alarm }
import ./board { Board, Row, is_by_time_left }
import ./history { History }
import ./reading_form { ReadingForm }
import ./site { Site }
import ./units { Minute }

pub type App {
  pub readonly site: Site,
  pub readonly local: Zone,
  pub readonly board: Board,
  pub readonly selected: Size = 0,
  pub alarm: Alarm,
  pub form: ReadingForm? = none,
  pub is_helping: Bool = false,
  pub is_showing_round: Bool = false,
  pub warnings: List<Text> = [],
}
  // The round that's on show is always a planned one, and the table is always in order.
  claim @board.is_planned(@site.drives)
  claim is_by_time_left(@board.rows)

pub fn App.new(site: Site, local: Zone, history: History, now: Minute) -> App {
  board = Board.of(site, history, now)
  App { site, local, alarm: Alarm.new(board), board }
}

// The selection stays with its block as the order changes, so that a key can't land on another.
pub fn App.refresh(edit self, history: History, now: Minute) {
  name = @selected_row().outlook.block.name
  board = Board.of(@site, history, now)
  @selected = board.rows.find_where(row => row.outlook.block.name == name)
    else panic("every block is on the board")
  @alarm.update(board)
  @board = board
}

pub fn App.now(self) -> Minute { @board.weather.now }

pub fn App.selected_row(self) -> read Row { @board.rows[@selected] }

pub fn App.select(edit self, position: Size) {
  require position < @board.rows.size

  @selected = position
}
