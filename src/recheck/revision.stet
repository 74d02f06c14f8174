// The records as they were before an edit, and as they are after it.
import /src/rulebook { Rulebook }
import /src/state { State }

// No edit that's rechecked changes the rules, so one rulebook does for both.
internal data Revision { before: read State, after: read State, rulebook: Rulebook }

internal fn Revision.new(before: State, after: State) -> Revision {
  claim identical(result.before, before) and identical(result.after, after)
  claim identical(result.rulebook, after.rulebook())

  Revision { before, after, rulebook: after.rulebook() }
}
