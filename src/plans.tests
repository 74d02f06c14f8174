// Tests what the proofs suppose about the index of scheduled matches, which they can't see into.
import random
import ./federations { match_of, pick, random_busy_world, stored, time_of, with_status }
import ./model

// Reads every match, and no index.
fn in_calendar(state: State, club: Str) -> List<Plan> {
  var found = List<Plan>()
  for (match_id, game) in state.matches.all().to_list() {
    for team_id in [game.home, game.away].sorted() {
      appearance = Appearance { match_id, team_id, team: state.team(team_id), starts: game.starts }
      if game.status is :scheduled and appearance.team.club == club {
        found.push(Plan {
          appearance,
          players: state.lineups.get((match_id, team_id))?.players else [],
        })
      }
    }
  }

  found.sorted_by(it => it.appearance.starts)
}

test "the index gives each of a club's plans between two times, however matches are edited" (
  seed: u64,
) {
  var rng = random.new(seed)
  world = random_busy_world(edit rng)
  var state = stored(world)
  times = world.matches.map(it => time_of(it.starts)) + [wall_time.earliest, wall_time.latest]
  for game in world.matches {
    moved = model.Match { ..game, starts: pick(edit rng, world.matches).starts }
    status = pick(edit rng, model.Status.all)
    state.matches.put(game.id, match_of(with_status(edit rng, moved, status)))

    (club, from) = (pick(edit rng, world.teams).club, pick(edit rng, times))
    for through in [pick(edit rng, times), wall_time.latest] {
      expect between(state, club, from, through)
        == in_calendar(state, club).filter(it => from <= it.appearance.starts <= through)
    }
  }
}
