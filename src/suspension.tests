import ./samples { at }

// The team plays on 1, 2, 3 … March at 14:00, with these outcomes.
fn sentence(
  matches: MatchCount,
  outcomes: [Outcome],
  starts: Str = "2027-03-01T00:00",
) -> Sentence {
  team_matches = List.filled_by(outcomes.size, i => {
    TeamMatch {
      id: "m{i + 1}",
      starts: at("2027-03-{(i + 1).zero_pad(2)}T14:00"),
      outcome: outcomes[i],
    }
  })

  Sentence {
    id: "s",
    suspension: Suspension { team: "gog-1", starts: at(starts), matches },
    team_matches,
  }
}

fn served_in(sentences: [Sentence]) -> List<Text> {
  serve(sentences).map(term => term.served.map(it => it.id).join(" "))
}

test "only a match that the player sat out serves a suspension" {
  outcomes: List<Outcome> = [:off, :sat_out, :took_part, :still_to_play, :sat_out, :sat_out]
  expect served_in([sentence(2, outcomes)]) == ["m2 m5"]
}

test "the match in which the card was given doesn't serve it" {
  expect served_in([sentence(1, [:sat_out, :sat_out], "2027-03-01T15:00")]) == ["m2"]
}

test "a suspension runs from its start to its last match" {
  term = serve([sentence(2, [:sat_out, :sat_out])])[0]
  expect term.matches_left(at("2027-02-28T23:59")) == 0
  expect term.matches_left(at("2027-03-01T00:00")) == 2
  expect term.matches_left(at("2027-03-02T14:00")) == 1
  expect term.matches_left(at("2027-03-02T14:01")) == 0
}

test "two suspensions are served one after the other" {
  three: List<Outcome> = [:sat_out, :sat_out, :sat_out]
  expect served_in([sentence(1, three), sentence(3, three)]) == ["m1", "m2 m3"]
  expect served_in([sentence(4, three), sentence(1, three)]) == ["m1 m2 m3", ""]
}
