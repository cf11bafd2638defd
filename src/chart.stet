// Draws one block's night in braille dots: its buds so far and projected, its pole, and its limit.
import extra/tui { Frame, Style }
import ./app { App }
import ./history { History }
import ./outlook { Outlook }
import ./units { Degrees, Minute }
import ./wording { clock, muted }

const label_columns = 6
const minutes_before_sunset = 30
const minutes_after_sunrise = 120

// The bit of each dot in a braille cell, by row and then column.
const dot_bits: [[u32; 2]; 4] = [[0x01, 0x08], [0x02, 0x10], [0x04, 0x20], [0x40, 0x80]]

// Later lines are drawn over earlier ones.
table Line  | title: Str  | style: Style {
  limit     | "limit"     | Style { color: :red }
  pole      | "pole"      | Style { color: :yellow }
  projected | "projected" | Style { color: :blue }
  buds      | "buds"      | Style { color: :cyan, bold: true }
}

fn Line.value(self, app: App, history: History, outlook: Outlook, minute: Minute) -> Degrees? {
  dead_after = app.site.rules.dead_after
  match self {
    :limit => outlook.block.tolerates
    :projected if app.now() < minute <= app.board.weather.night.coldest() =>
      outlook.projected(minute)
    :pole if minute <= app.now() => try history.measured(try outlook.block.pole, minute, dead_after)
    :buds if minute <= app.now() => {
      try outlook.block.sensors
        .filter_map(sensor => history.measured(sensor, minute, dead_after))
        .min()
    }
    else => none
  }
}

pub fn draw(edit frame: Frame, app: App, history: History, outlook: Outlook) {
  // The top row has the legend, and the bottom row has the times.
  (columns, rows) = (frame.columns - label_columns, frame.rows - 2)
  if columns < 12 or rows < 2 { return }

  night = app.board.weather.night
  (first, last) = (night.sunset - minutes_before_sunset, night.sunrise + minutes_after_sunrise)
  minutes = List.filled_by(columns * 2, x => first + (last - first) * x / (columns * 2 - 1))
  series = Line.all.map(line => minutes.map(minute => line.value(app, history, outlook, minute)))
  values = series.flat_map(points => points.filter_map(point => point))
  low = (values.min() else panic("the limit is always drawn")) - 0.5
  high = (values.max() else panic("the limit is always drawn")) + 0.5

  for i, line in Line.all { plot(edit frame, series[i], low, high, rows, line.style) }
  frame.put(0, 1, "{high}".pad_start(label_columns - 1), muted)
  frame.put(0, rows, "{low}".pad_start(label_columns - 1), muted)

  // Whole hours are labeled, as many as there's room for.
  var free_column = 0
  for hour in first.round_up(60)..last by 60 {
    at = (hour - first) * columns / (last - first)
    if at < free_column or at + 5 > columns { continue }
    frame.put(label_columns + at, rows + 1, clock(app, hour), muted)
    free_column = at + 7
  }

  var column = label_columns
  for line in reverse Line.all {
    frame.put(column, 0, line.title, line.style)
    column += line.title.size + 2
  }
}

// Each cell has two columns and four rows of dots.
fn plot(
  edit frame: Frame,
  points: [Degrees?],
  low: Degrees,
  high: Degrees,
  rows: Int,
  style: Style,
) {
  var cells = Map<(Int, Int), u32>()
  for x, point in points {
    value = point else continue
    y = (high - value).units * (rows * 4 - 1) / (high - low).units
    edit dots = cells.get_or_insert((x / 2, y / 4), 0)
    dots = dots | dot_bits[y % 4][x % 2]
  }

  for (column, row), dots in cells {
    char = Char.of(0x2800 + dots) else panic("that's a braille pattern")
    frame.put(label_columns + column, 1 + row, "{char}", style)
  }
}
