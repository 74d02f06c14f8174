// A time as the match calendar gives it, on Danish clocks and to the minute: 2027-03-06T14:00.
import time { Date }

pub type MinuteOfDay = Int where 0 <= it < 24 * 60

pub data WallTime { date: Date, minute: MinuteOfDay = 0 }
pub WallTime is Ordered

pub const earliest = WallTime { date: Date { year: 0, month: 1, day: 1 } }

pub WallTime is Shown {
  fn text(self) -> Text {
    "{@date}T{(@minute / 60).zero_pad(2)}:{(@minute % 60).zero_pad(2)}"
  }
}

pub WallTime is FromText {
  misfit = "must be a Danish local time, such as 2027-03-06T14:00"

  fn read(text: Str) -> WallTime? {
    (day, rest) = text.cut('T')
    clock = try rest
    if clock.size != "14:00".size { return none }
    time_of_day = try time.TimeOfDay.parse(clock)
    WallTime { date: try Date.read(day), minute: time_of_day.hour * 60 + time_of_day.minute }
  }
}
