// What's worth waking the adviser for.
import ./board { Board }
import ./outlook { Outlook }

pub table Cause | words: Str {
  time_to_leave | "needs its fan"
  not_to_start  | "shouldn't have its fan started"
  cold_above    | "has colder air above its fan"
  pole_is_dead  | "needs a reading from its pole"
  is_unwatched  | "has no working bud sensor"
}

pub data Alert { block: Text, cause: Cause }

fn cause(board: Board, outlook: Outlook) -> Cause? {
  (now, night) = (board.weather.now, board.weather.night)
  if board.stop_at(outlook.block.name) is some(stop) and stop.leave_by <= now {
    return :time_to_leave
  }

  if outlook.advice is :check_fan { return :cold_above }
  if outlook.advice is :unmeasured and outlook.block.pole is not none { return :pole_is_dead }
  is_dark = night.sunset <= now < night.coldest()
  if is_dark and not outlook.spots.any(spot => spot.is_measured) { :is_unwatched } else { none }
}

pub type Alarm { alerts: List<Alert> = [], silenced: List<Alert> = [] }

pub fn Alarm.new(board: Board) -> Alarm {
  var alarm = Alarm {}
  alarm.update(board)
  alarm
}

// An alert that has passed is no longer silenced, so it rings again if it comes back.
pub fn Alarm.update(edit self, board: Board) {
  // Each block that it's time to leave for has an alert, and only the adviser silences one.
  claim every row in board.rows {
    name = row.outlook.block.name
    if board.stop_at(name) is some(stop) and stop.leave_by <= board.weather.now {
      @alerts.any(alert => alert.block == name and alert.cause is :time_to_leave)
    }
  }

  // So has a block that they're on the way to, if its fan isn't one to start.
  claim if board.trip is some(trip) and board.under_way is none {
    @alerts.any(alert => alert.block == trip.to.block and alert.cause is :not_to_start)
  }

  claim every alert in @silenced { (old @silenced).has(alert) and @alerts.has(alert) }

  var alerts = board.rows.filter_map(row => Alert {
    block: row.outlook.block.name,
    cause: try cause(board, row.outlook),
  })

  if board.trip is some(trip) and board.under_way is none {
    alerts.insert(0, Alert { block: trip.to.block, cause: :not_to_start })
  }

  @silenced.retain(alert => alerts.has(alert))
  @alerts = alerts
}

pub fn Alarm.ringing(self) -> List<Alert> {
  claim every alert in @alerts { result.has(alert) != @silenced.has(alert) }

  @alerts.filter(alert => not @silenced.has(alert))
}

pub fn Alarm.silence(edit self) { @silenced = @alerts }
