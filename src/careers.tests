// Tests what the proofs suppose about the store's indexes, which they can't see into.
import random
import ./federations { match_of, pick, random_world, stored, with_status }
import ./matches { Match, Sheet, Status }
import ./team { Team }
import ./model

// One id begins with another, as keys in an index may.
const player_ids: List<Id> = ["id", "ida", "ida-2"]

// Reads every match, and no index.
fn on_sheets(state: State, player: Id) -> List<Appearance> {
  var found = List<Appearance>()
  for (match_id, game) in state.matches.all().to_list() {
    :played(sheet) = game.status else continue
    for (team_id, side) in [(game.home, sheet.home), (game.away, sheet.away)] {
      if side.has(player) {
        found.push(Appearance { match_id, team_id, team: state.team(team_id), starts: game.starts })
      }
    }
  }

  found
}

test "the index gives each appearance between two times once, however matches are edited" (
  seed: u64,
  drawn: [WallTime; 3],
) {
  var rng = random.new(seed), state = State {}
  for club in [Id("gog"), Id("ajax")] {
    state.teams.put(club, Team {
      club,
      name: "Damer",
      age_group: "senior",
      category: :women,
      rank: 1,
    })
  }

  var times: List<WallTime> = [wall_time.earliest, wall_time.latest]
  for at in drawn {
    times.extend([at, at.next_minute() else at, WallTime { date: at.date }])
  }

  for _ in 0..30 {
    players = player_ids.filter(_ => rng.below(3) > 0)
    cut = rng.below(players.size + 1)
    played = Status.played(Sheet { home: copy players[..cut], away: copy players[cut..] })
    status = pick(edit rng, [played, played, played, :scheduled, :postponed])
    game = Match { home: "gog", away: "ajax", starts: pick(edit rng, times), status }
    state.matches.put("m{rng.below(10)}", game)

    (from, through) = (pick(edit rng, times), pick(edit rng, times))
    for player in player_ids {
      expected = on_sheets(state, player).filter(it => from <= it.starts <= through)
      expect appearances(state, player, from, through) == expected.sorted_by(it => it.starts)
    }
  }
}

test "a sheet leaves a player's suspensions alone unless one is with a team in the match" (
  seed: u64,
) {
  var rng = random.new(seed)
  world = random_world(edit rng)
  var state = stored(world)
  for game in world.matches.filter(it => it.is_on()) {
    before = copy state
    status = pick(edit rng, [model.Status.played, :scheduled])
    var edited = with_status(edit rng, game, status)
    for starts in [game.starts, federations.random_new_start(edit rng, world)] {
      edited.starts = starts
      if state.matches.has_conflict(game.id, match_of(edited)) { continue }
      state.matches.put(game.id, match_of(edited))
      for player in world.players {
        if player.suspensions.any(
          suspension => game.sides.any(side => suspension.has_team(side.team.id))
        ) {
          continue
        }

        expect terms(state, Id(player.id)) == terms(before, Id(player.id))
      }
    }
  }
}

test "each suspension is served in just the matches that the model says" (seed: u64) {
  var rng = random.new(seed)
  var world = random_world(edit rng)
  world.players += federations.random_bench(edit rng, world)
  state = stored(world)
  for player in world.players {
    served = terms(state, Id(player.id)).flat_map(term => term.served.map(it => (term.id, it.id)))
    expect served == world.served(player, false).map(it => (it.suspension, it.match_id))
  }
}
