// A match in the calendar.
import ./names { Id }
import ./wall_time { WallTime }

pub type Status = scheduled | postponed | canceled

// A postponed match keeps its old start until it's scheduled again.
pub data Match { home: Id, away: Id, starts: WallTime, status: Status } where home != away

// Whether it takes up its place in the calendar.
pub fn Match.is_on(self) -> Bool {
  match @status {
    :scheduled => true
    :postponed | :canceled => false
  }
}
