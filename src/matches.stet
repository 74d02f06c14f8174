// A match in the calendar, and its sheet once it has been played. `match` is a reserved word, so a
// variable that holds one is called `game`.
import ./names { Id }
import ./wall_time { WallTime }

// A handball squad has 16 players, so this only limits the size of a request.
pub type Players = List<Id>
  where it.size <= 50 and Set.of(it).size == it.size, "must list up to 50 players, each once"

// Who took part.
pub data Sheet { home: Players, away: Players }

// Only a played match has a sheet, so nobody can have appeared in one that was postponed.
pub type Status = scheduled | postponed | canceled | played(Sheet)

// A postponed match keeps its old start until it's scheduled again.
pub data Match { home: Id, away: Id, starts: WallTime, status: Status } where home != away

// Whether it takes up its place in the calendar.
pub fn Match.is_on(self) -> Bool {
  match @status {
    :scheduled | :played(_) => true
    :postponed | :canceled => false
  }
}

pub fn Match.has_team(self, team: Str) -> Bool { team == @home or team == @away }

// Everyone on the sheet, if there is one.
pub fn Match.players(self) -> List<Id> {
  if @status is :played(sheet) { sheet.home + sheet.away } else { [] }
}

// Returns none unless the player is on the sheet.
pub fn Match.team_of(self, player: Id) -> Str? {
  // Nobody is judged for a team whose side of the sheet they aren't on.
  claim if result is some(team) {
    @status is :played(sides)
      and ((team == @home and sides.home.has(player)) or (team == @away and sides.away.has(player)))
  }

  :played(sheet) = @status else return none
  if sheet.home.has(player) { @home } else if sheet.away.has(player) { @away } else { none }
}
