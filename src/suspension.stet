// How suspensions are served: one after another, each in the matches of one team at a time.
import json { Json }
import ./matches { Match }
import ./names { Id }
import ./rulebook { MatchCount }
import ./wall_time { WallTime }

// From this time on, this team's matches serve a suspension in place of the previous team's.
pub data Continuation is Json { team: Id, from: WallTime }

pub type Continuations = List<Continuation> where it.size <= 10, "must have up to 10 entries"

// It applies to every match from `starts` on, whatever the team, until the player has missed
// `matches` that they could have been picked for. Those are `team`'s until it `continues`
// elsewhere.
pub data Suspension {
  team: Id,
  starts: WallTime,
  matches: MatchCount,
  continues: Continuations = [],
} where are_in_order(starts, continues)

pub fn are_in_order(starts: WallTime, continues: [Continuation]) -> Bool {
  every i in 0..continues.size {
    starts < continues[i].from
      and every earlier in 0..i { continues[earlier].from < continues[i].from }
  }
}

// Every team that it's with at some time. One may come more than once.
pub fn Suspension.teams(self) -> List<Id> {
  claim every team: Id { result.has(team) == @names(team) }

  [@team] + @continues.map(it => it.team)
}

// A time during which a suspension is with one team. It ends just before `until`.
pub data Stint { team: Id, from: WallTime, until: WallTime? }

pub fn Stint.covers(self, at: WallTime) -> Bool {
  @from <= at and not (@until is some(until) and until <= at)
}

// The stint that lasts from this time until the suspension next continues with a team, if it does.
pub fn Suspension.stint_from(self, from: WallTime) -> Stint {
  claim result.from == from and result.covers(from)
  claim every at: WallTime {
    if result.covers(at) { @is_with(result.team, at) }
  }

  Stint {
    team: @continues.last_where(it => it.from <= from)?.team else @team,
    from,
    until: @continues.first_where(it => from < it.from)?.from,
  }
}

pub type Outcome = sat_out | took_part | still_to_play | off

// One of the serving team's matches, as it concerns the suspended player.
pub data TeamMatch { id: Text, starts: WallTime, outcome: Outcome }

pub fn team_match_for(player: Id, id: Str, game: Match) -> TeamMatch {
  claim result.id == id and result.starts == game.starts
  claim (result.outcome is :sat_out)
    == (game.status is :played(_) and not game.players().has(player))
  claim if game.status is :postponed | :canceled { result.outcome is :off }
  claim (result.outcome is :still_to_play) == (game.status is :scheduled)

  outcome: Outcome = match game.status {
    :played(_) => if game.team_of(player) is none { :sat_out } else { :took_part }
    :scheduled => :still_to_play
    :postponed | :canceled => :off
  }

  TeamMatch { id, starts: game.starts, outcome }
}

// A suspension, and its teams' matches that the player could be picked for, in the order of their
// starts.
pub data Sentence { id: Text, suspension: Suspension, team_matches: List<TeamMatch> }

// Supposes that the player sits out each scheduled match.
pub fn Sentence.as_planned(self) -> Sentence {
  // A postponed match doesn't count toward an expected return either.
  claim result.team_matches.size == @team_matches.size
  claim every i in 0..@team_matches.size {
    if @team_matches[i].outcome is :off { result.team_matches[i].outcome is :off }
  }

  claim result.suspension == @suspension
  claim every i in 0..@team_matches.size {
    result.team_matches[i].starts == @team_matches[i].starts
      and (result.team_matches[i].outcome is :sat_out)
        == (@team_matches[i].outcome is :sat_out | :still_to_play)
  }

  team_matches = @team_matches.map(team_match => {
    TeamMatch {
      ..team_match,
      outcome: if team_match.outcome is :still_to_play { :sat_out } else { team_match.outcome },
    }
  })

  Sentence { ..self, team_matches }
}

// A suspension, and the matches in which it has been served.
pub data Term { id: Text, suspension: Suspension, served: List<TeamMatch> }
  where served.size <= suspension.matches

// How many matches the player still has to sit out at this time.
pub fn Term.matches_left(self, at: WallTime) -> Int {
  if at < @suspension.starts { return 0 }
  @suspension.matches - @served.count(it => it.starts < at)
}

// The start of the match that completed it, if one has.
pub fn Term.last_match(self) -> WallTime? {
  claim (result is none) == (@served.size < @suspension.matches)
  claim if result is some(last) {
    @is_over_by(last) and any it in @served { it.starts == last }
  }

  if @served.size < @suspension.matches { return none }
  @served.map(it => it.starts).max()
}

// Which matches are free to serve a suspension, once those before it have taken theirs.
type Turn = first | after(WallTime) | waiting

fn Turn.is_free(self, starts: WallTime) -> Bool {
  match self {
    :first => true
    :after(last) => last < starts
    :waiting => false
  }
}

// Serves the sentences in the order given.
pub fn serve(sentences: [Sentence]) -> List<Term> {
  claim result.size == sentences.size
  claim every i in 0..sentences.size {
    result[i].id == sentences[i].id and result[i].suspension == sentences[i].suspension
  }

  // Nobody is let off before they've sat out that many matches that were really played.
  claim every i in 0..sentences.size { is_earned(result[i].served, sentences[i]) }

  // The first suspension is credited with every such match, until it has enough.
  claim if sentences.size > 0 { is_credited_in_full(result[0].served, sentences[0]) }

  // No match serves two suspensions.
  claim are_consecutive(result)

  var terms = List<Term>(), turn = Turn.first
  for done, sentence in sentences {
    invariant terms.size == done
    invariant every i in 0..done { is_earned(terms[i].served, sentences[i]) }
    invariant if terms.is_empty() {
      turn is :first
    } else {
      is_credited_in_full(terms[0].served, sentences[0])
    }

    invariant every earlier in terms {
      every it in earlier.served { not turn.is_free(it.starts) }
    }

    served = serving_matches(sentence, turn)
    term = Term { id: sentence.id, suspension: sentence.suspension, served }
    turn = if term.last_match() is some(last) { :after(last) } else { :waiting }
    terms.push(term)
  }

  terms
}

fn serving_matches(sentence: Sentence, turn: Turn) -> List<TeamMatch> {
  claim if turn is :first { is_credited_in_full(result, sentence) }
  claim is_earned(result, sentence)

  Sentence { suspension, team_matches, .. } = sentence
  counted = team_matches.filter(team_match => {
    turn.is_free(team_match.starts)
      and suspension.starts <= team_match.starts
      and team_match.outcome is :sat_out
  })

  copy counted.first_items(suspension.matches)
}

pub spec fn Suspension.names(self, team: Str) -> Bool {
  @team == team or any it in @continues { it.team == team }
}

// It's with its first team until a continuation begins, and then with the latest that has begun.
pub spec fn Suspension.is_with(self, team: Str, at: WallTime) -> Bool {
  (@team == team and every it in @continues { at < it.from }) or any it in @continues {
    it.team == team
      and it.from <= at
      and every other in @continues { not it.from < other.from <= at }
  }
}

pub spec fn Term.is_over_by(self, last: WallTime) -> Bool {
  @suspension.matches <= @served.size and every it in @served { it.starts <= last }
}

// How many matches the team had played without the player by this time, since the suspension began.
spec fn Sentence.sat_out_by(self, at: WallTime) -> Int {
  @team_matches.count(it => it.outcome is :sat_out and @suspension.starts <= it.starts < at)
}

// Each of these is one of the sentence's matches that was sat out, and they never outnumber those.
pub spec fn is_earned(served: [TeamMatch], sentence: Sentence) -> Bool {
  is_never_ahead = every at: WallTime {
    served.count(it => it.starts < at) <= sentence.sat_out_by(at)
  }

  is_never_ahead and every it in served {
    sentence.team_matches.has(it)
      and it.outcome is :sat_out
      and sentence.suspension.starts <= it.starts
  }
}

spec fn is_credited_in_full(served: [TeamMatch], sentence: Sentence) -> Bool {
  sat_out = sentence.team_matches.count(
    it => it.outcome is :sat_out and sentence.suspension.starts <= it.starts
  )
  served.size == min(sentence.suspension.matches, sat_out)
}

pub spec fn are_consecutive(terms: [Term]) -> Bool {
  every later in 0..terms.size {
    every earlier in 0..later {
      terms[earlier].served.all(one => terms[later].served.all(other => one.starts < other.starts))
    }
  }
}
