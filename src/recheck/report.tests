// Reads a report as a line for each entry, for the tests in this folder.
import server/scenarios { Reply }

pub fn changes(reply: Reply) -> List<Text> {
  lines(json.decode<Report>(reply.body).changed_verdicts)
}

pub fn lineup_changes(reply: Reply) -> List<Text> {
  lines(json.decode<Report>(reply.body).changed_lineups else [])
}

fn lines(changed: [ChangedVerdict]) -> List<Text> {
  changed.map(it => {
    "{it.player} in {it.match_id}: {it.was.map(r => r.name).join(" ")} -> {it.now.map(r => r.name).join(" ")}"
  })
}
