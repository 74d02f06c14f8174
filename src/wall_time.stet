// A time as the match calendar gives it, on Danish clocks and to the minute: 2027-03-06T14:00.
import time { Date }
import tzdata

pub type MinuteOfDay = Int where 0 <= it < 24 * 60

pub data WallTime { date: Date, minute: MinuteOfDay = 0 }
pub WallTime is Ordered

pub const earliest = WallTime { date: Date { year: 0, month: 1, day: 1 } }
pub const latest = WallTime { date: Date { year: 9999, month: 12, day: 31 }, minute: 24 * 60 - 1 }

const denmark = tzdata.load("Europe/Copenhagen") else panic("the tz database has Copenhagen")

pub fn in_denmark(moment: Moment) -> WallTime {
  local = denmark.to_local(moment)
  on(local.date, local.time)
}

fn on(date: Date, clock: time.TimeOfDay) -> WallTime {
  WallTime { date, minute: clock.hour * 60 + clock.minute }
}

pub fn end_of(date: Date) -> WallTime { WallTime { date, minute: 24 * 60 - 1 } }

// By the clock, so an hour that summer time skips or repeats counts once.
pub fn WallTime.minutes_until(self, other: WallTime) -> Int {
  time.days_between(@date, other.date) * 24 * 60 + other.minute - @minute
}

// Returns none at the end of the year 9999.
pub fn WallTime.next_minute(self) -> WallTime? {
  claim every at: WallTime { (self < at) == (result is some(next) and next <= at) }

  if MinuteOfDay.of(@minute + 1) is some(minute) { return WallTime { date: @date, minute } }
  WallTime { date: try @date.plus_days(1) }
}

pub WallTime is Shown {
  fn text(self) -> Text {
    "{@date}T{(@minute / 60).zero_pad(2)}:{(@minute % 60).zero_pad(2)}"
  }
}

pub WallTime is FromText {
  misfit = "must be a Danish local time, such as 2027-03-06T14:00"

  fn read(text: Str) -> WallTime? {
    (day, rest) = text.cut('T')
    clock = try rest
    if clock.size != "14:00".size { return none }
    on(try Date.read(day), try time.TimeOfDay.parse(clock))
  }
}
