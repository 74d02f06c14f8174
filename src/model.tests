// A slow, plain version of the rules, which shares no code with the real ones. Its world is three
// clubs over ten weeks. Days count from 0, and a time is a number of minutes since day 0 began.
import json { Json }

pub const day = 24 * 60
pub const last_day = 70
pub const new_season_day = 16  // Day 0 is 15 June 2027.
pub const next_season_day = new_season_day + 366

pub type Category = women | men | mixed
pub data Team { id: Text, club: Text, is_youth: Bool, category: Category, rank: Int }
pub data Rules { wait_days: Int, bar_matches: Int, bar_days: Int, senior_age: Int, youth_age: Int }
pub data License { club: Text, from: Int, through: Int? }
pub data Loan { club: Text, from: Int, through: Int }
pub data Move { team: Text, from: Int }
pub data Suspension { id: Text, team: Text, starts: Int, matches: Int, moves: List<Move> }

// Licenses are in the order of their starts, and suspensions in that of their starts and then their
// ids.
pub data Player {
  id: Text,
  born: Int,
  is_male: Bool,
  licenses: List<License>,
  loans: List<Loan>,
  suspensions: List<Suspension>,
}

pub type Status = scheduled | postponed | canceled | played
pub data Side { team: Team, players: List<Text> }
pub data Match { id: Text, starts: Int, status: Status, sides: List<Side> }

pub data World {
  old_rules: Rules,
  new_rules: Rules,
  teams: List<Team>,
  players: List<Player>,
  matches: List<Match>,
  lineups: Map<(Text, Text), List<Text>> = Map(),  // by match and team
  now: Int = last_day * day,
}

// Every time at which anything can change: midnight, a throw-off, and the minute after one.
pub fn every_time() -> List<Int> {
  var times = List<Int>()
  for d in 0..=last_day {
    for minute in [0, 720, 721, 960, 961] { times.push(d * day + minute) }
  }

  // After the ten weeks, the only change is that the youngest players come of age.
  times + [next_season_day * day]
}

// The names of the reasons, in alphabetical order. If `is_forecast`, scheduled matches count as
// played without the player.
pub fn World.reasons(self, player: Player, team: Team, at: Int, is_forecast: Bool) -> List<Text> {
  today = at / day
  season = 2026 + [new_season_day, next_season_day].count(first_day => first_day <= today)
  rules = if season == 2026 { @old_rules } else { @new_rules }
  var club = "", is_licensed = false, is_waiting = false
  for license in player.licenses {
    if license.from > today { break }
    if club != "" and club != license.club and today < license.from + rules.wait_days {
      is_waiting = true
    }

    club = license.club
    is_licensed = today <= (license.through else today)
  }

  for loan in player.loans {
    if loan.from <= today <= loan.through { club = loan.club }
  }

  stronger = @matches.count(game => {
    game.status is :played
      and game.starts < at
      and game.starts / day > today - rules.bar_days
      and game.sides.any(side => {
        side.players.has(player.id)
          and side.team.club == team.club
          and side.team.is_youth == team.is_youth
          and side.team.category == team.category
          and side.team.rank < team.rank
      })
  })

  var found = List<Text>()
  if not is_licensed { found.push("no_license") }
  if club != team.club { found.push("not_in_club") }
  if stronger >= rules.bar_matches { found.push("played_for_stronger_team") }
  if @matches_to_serve(player, at, is_forecast) > 0 { found.push("suspended") }
  if team.is_youth and season - player.born > rules.youth_age { found.push("too_old") }
  if not team.is_youth and season - player.born < rules.senior_age { found.push("too_young") }
  if is_waiting { found.push("transfer_wait") }
  if team.category is :women and player.is_male { found.push("wrong_category") }
  if team.category is :men and not player.is_male { found.push("wrong_category") }
  found
}

pub fn World.matches_to_serve(self, player: Player, at: Int, is_forecast: Bool) -> Int {
  given = player.suspensions.filter(it => it.starts <= at).sum(it => it.matches)
  if given == 0 { return 0 }
  given - @served(player, is_forecast).count(it => it.starts < at)
}

pub fn Suspension.has_team(self, id: Str) -> Bool { @team == id or @moves.any(it => it.team == id) }

pub data Served { suspension: Text, match_id: Text, team: Text, starts: Int }

// Goes through the throw-offs in order. Each takes at most one match off the oldest open
// suspension.
pub fn World.served(self, player: Player, is_forecast: Bool) -> List<Served> {
  var open = copy player.suspensions, found = List<Served>()
  for game in @matches.sorted_by(it => it.starts) {
    suspension = open.first() else break
    var serving_team = copy suspension.team
    for move in suspension.moves {
      if move.from <= game.starts { serving_team = move.team }
    }

    side = game.sides.first_where(it => it.team.id == serving_team) else continue
    serves = game.starts >= suspension.starts
      and found.last()?.starts != game.starts
      and (game.status is :played or (is_forecast and game.status is :scheduled))
      and game.sides.all(it => not it.players.has(player.id))
      and @reasons_not_to_pick(player, side.team, game.starts).is_empty()
    if not serves { continue }

    found.push(Served {
      suspension: suspension.id,
      match_id: game.id,
      team: side.team.id,
      starts: game.starts,
    })

    open[0].matches -= 1
    open.retain(it => it.matches > 0)
  }

  found
}

pub const picking_reasons: List<Text> = ["not_in_club", "wrong_category", "too_young", "too_old"]

pub fn World.reasons_not_to_pick(self, player: Player, team: Team, at: Int) -> List<Text> {
  @reasons(Player { ..player, suspensions: [] }, team, at, false)
    .filter(it => picking_reasons.has(it))
}

pub data Stall is Json { player: Text, id: Text, team: Text }

// The open suspensions whose team couldn't pick the player at this time, by player and then by id.
pub fn World.stalls(self, at: Int) -> List<Stall> {
  var found = List<Stall>()
  for player in @players {
    served = @served(player, false).filter(it => it.starts < at)
    for suspension in player.suspensions {
      is_open = suspension.starts <= at
        and served.count(it => it.suspension == suspension.id) < suspension.matches
      team_id = suspension.moves.last_where(it => it.from <= at)?.team else suspension.team
      team = @teams.first_where(it => it.id == team_id) else panic("a suspension has known teams")
      if is_open and not @reasons_not_to_pick(player, team, at).is_empty() {
        found.push(Stall { player: player.id, id: suspension.id, team: team_id })
      }
    }
  }

  found.sorted_by(it => (it.player[..], it.id[..]))
}

pub fn World.earliest_return(self, player: Player, team: Team, at: Int) -> Int? {
  every_time().first_where(time => time >= at and @reasons(player, team, time, true).is_empty())
}

pub fn World.first_match_back(self, player: Player, team: Team, at: Int) -> Text? {
  open = @matches.filter(game => {
    game.status is :scheduled
      and game.starts >= at
      and game.sides.any(side => side.team == team)
      and @reasons(player, team, game.starts, true).is_empty()
  })

  open.min_by(game => game.starts)?.id
}

// Judges every appearance that there is. The key is the player, the match and the team.
pub fn World.violations(self) -> Map<(Text, Text, Text), List<Text>> {
  var found = Map<(Text, Text, Text), List<Text>>()
  for game in @matches {
    for side in game.sides {
      for player in @players.filter(it => side.players.has(it.id)) {
        reasons = @reasons(player, side.team, game.starts, false)
        if not reasons.is_empty() { found[(player.id, game.id, side.team.id)] = reasons }
      }
    }
  }

  found
}

pub data Change {
  player: Text,
  match_id: Text,
  team: Text,
  starts: Int,
  was: List<Text>,
  now: List<Text>,
}

// Judges every appearance in both worlds, and lists those that differ, in no particular order.
pub fn changes(before: World, after: World) -> Set<Change> {
  (was, now) = (before.violations(), after.violations())
  var found = Set<Change>()
  for key in was.keys() + now.keys() {
    if was.get(key) == now.get(key) { continue }
    (player, match_id, team) = key
    game =
      after.matches.first_where(it => it.id == match_id) else panic("matches are never removed")
    found.add(Change {
      player,
      match_id,
      team,
      starts: game.starts,
      was: was.get(key) else [],
      now: now.get(key) else [],
    })
  }

  found
}

fn Player.registered_club(self, today: Int) -> Text? {
  @licenses.last_where(it => it.from <= today)?.club
}

// Whether the player is registered or lent to the club on this day or a later one.
pub fn Player.is_tied_to(self, club: Str, today: Int) -> Bool {
  any d in today..=last_day {
    @registered_club(d) == club or @loans.any(it => it.club == club and it.from <= d <= it.through)
  }
}

// Whether the records can stand. On each day of a loan, it's the only one, and the player is
// registered to the same other club.
pub fn Player.is_consistent(self) -> Bool {
  not @licenses.is_empty() and every loan in @loans {
    lender = @registered_club(loan.from)
    lender is not none and lender != loan.club and every d in loan.from..=loan.through {
      @registered_club(d) == lender and @loans.count(it => it.from <= d <= it.through) == 1
    }
  }
}

pub fn Match.is_on(self) -> Bool { @status is :scheduled | :played }

pub fn World.is_double_booked(self) -> Bool {
  bookings = @matches
    .filter(game => game.is_on())
    .flat_map(game => game.sides.map(side => (side.team.id, game.starts)))
  Set.of(bookings).size < bookings.size
}

// Whether a suspension has another start afterward, or a match has lost one of its teams.
pub fn replaces_a_record(before: World, after: World) -> Bool {
  moves_a_suspension = any i in 0..before.players.size {
    before.players[i].suspensions.any(
      was => after.players[i].suspensions.any(now => now.id == was.id and now.starts != was.starts)
    )
  }

  moves_a_suspension or any i in 0..before.matches.size {
    before.matches[i].sides.any(was => after.matches[i].sides.all(now => now.team != was.team))
  }
}

pub fn World.lineup(self, game: Match, team: Team) -> List<Text> {
  @lineups.get((game.id, team.id)) else []
}

fn World.is_planned(self, player: Player, game: Match, team: Team) -> Bool {
  game.status is :scheduled and @lineup(game, team).has(player.id)
}

pub fn World.is_unreported(self, game: Match, team: Team) -> Bool {
  game.status is :scheduled and game.starts <= @now and @lineup(game, team).is_empty()
}

pub data Warning { kind: Text, matches: List<Text> }

// Judges the player as if they were in the team's lineup for the match.
pub fn World.warnings(self, player: Player, game: Match, team: Team) -> List<Warning> {
  if not player.is_tied_to(team.club, game.starts / day) { return [] }
  var world = copy self
  world.lineups.get_or_insert((game.id, team.id), []).push(player.id)

  would_bar = @matches.filter(later => {
    later.starts > game.starts and later.sides.any(side => {
      world.is_planned(player, later, side.team)
        and is_stronger(team, side.team)
        and world.may_be_barred_by(player, later, side.team).has(game)
    })
  })

  clash = @matches.filter(other => {
    game.starts - 90 < other.starts < game.starts + 90 and other.sides.any(side => {
      side.team.club == team.club
        and side.team != team
        and (world.is_planned(player, other, side.team) or side.players.has(player.id))
    })
  })

  found: List<(Text, List<Match>)> = [
    ("may_be_barred", world.may_be_barred_by(player, game, team)),
    ("would_bar", would_bar),
    ("clash", clash),
    ("sheet_missing", world.missing_sheets(player, game, team)),
  ]
  found.filter(it => not it.1.is_empty()).map(((kind, games)) => {
    Warning { kind, matches: games.sorted_by(it => (it.starts, it.id[..])).map(it => it.id) }
  })
}

// Plays every planned match, and asks for the verdict again.
fn World.may_be_barred_by(self, player: Player, game: Match, team: Team) -> List<Match> {
  var played = copy self
  for edit other in played.matches {
    if other.status is not :scheduled { continue }
    other.status = :played
    for edit side in other.sides {
      side.players = @lineups.get((other.id, side.team.id)) else []
    }
  }

  if not player.is_tied_to(team.club, game.starts / day)
      or @reasons(player, team, game.starts, false).has("played_for_stronger_team")
      or not played.reasons(player, team, game.starts, false).has("played_for_stronger_team") {
    return []
  }

  rules = if game.starts / day < new_season_day { @old_rules } else { @new_rules }
  @matches.filter(other => {
    other.starts < game.starts
      and other.starts / day > game.starts / day - rules.bar_days
      and other.sides.any(it => @is_planned(player, other, it.team) and is_stronger(it.team, team))
  })
}

// Plans the player for every unreported match too, and sees whether that makes the difference.
fn World.missing_sheets(self, player: Player, game: Match, team: Team) -> List<Match> {
  if not @may_be_barred_by(player, game, team).is_empty() { return [] }
  var filled = copy self
  for other in @matches {
    for side in other.sides.filter(it => @is_unreported(other, it.team)) {
      filled.lineups[(other.id, side.team.id)] = [player.id]
    }
  }

  filled.may_be_barred_by(player, game, team).filter(other => {
    other.sides.any(it => @is_unreported(other, it.team) and is_stronger(it.team, team))
  })
}

fn is_stronger(one: Team, other: Team) -> Bool {
  one.rank < other.rank and Team { ..one, id: other.id, rank: other.rank } == other
}

fn World.reasons_in_lineup(self, player: Player, team: Team, at: Int) -> List<Text> {
  if player.is_tied_to(team.club, at / day) {
    @reasons(player, team, at, false)
  } else {
    ["not_in_club"]
  }
}

// Judges everyone who is planned in both worlds, and lists those whose reasons differ.
pub fn lineup_changes(before: World, after: World) -> Set<Change> {
  var found = Set<Change>()
  for number, game in after.matches {
    for side in game.sides {
      for index, player in after.players {
        (old_game, old_player) = (before.matches[number], before.players[index])
        if not after.is_planned(player, game, side.team) { continue }
        if not before.is_planned(old_player, old_game, side.team) { continue }
        was = before.reasons_in_lineup(old_player, side.team, old_game.starts)
        now = after.reasons_in_lineup(player, side.team, game.starts)
        if was == now { continue }
        found.add(Change {
          player: player.id,
          match_id: game.id,
          team: side.team.id,
          starts: game.starts,
          was,
          now,
        })
      }
    }
  }

  found
}
