// The stretches of time in which an edit to a sheet can matter, so that no others are rechecked.
import /src/eligibility { is_suspended }
import /src/rulebook { Rulebook }
import /src/suspension { Term }
import /src/wall_time { WallTime }

// The edited match's old start and its new one, in order. They're the same unless it was moved.
internal data Starts { early: WallTime, late: WallTime } where early <= late

// It includes both of its ends.
internal data Span { from: WallTime, through: WallTime }

// The times at which an edit to a sheet can matter to a player: while the match counts toward a
// bar, at either start, and during each suspension that it affects. A mistyped year moves a match a
// long way, so this leaves out the times in between.
internal fn reach(was: [Term], now: [Term], rulebook: Rulebook, starts: Starts) -> List<Span> {
  claim is_within(result, starts.early) and is_within(result, starts.late)
  claim every at: WallTime {
    if starts.early <= at and not is_within(result, at) {
      is_out_of_window(starts.early, at, rulebook)
        and is_out_of_window(starts.late, at, rulebook)
        and is_suspended(was, at) == is_suspended(now, at)
    }
  }

  affected = was.filter(term => not now.has(term)) + now.filter(term => not was.has(term))
  suspended = affected.map(term => Span {
    from: max(term.suspension.starts, starts.early),
    through: term.last_match() else wall_time.latest,
  })

  merged([window_from(starts.early, rulebook), window_from(starts.late, rulebook)] + suspended)
}

// It lasts until a match with this start is too old to count toward any bar.
fn window_from(starts: WallTime, rulebook: Rulebook) -> Span {
  claim result.from == starts and starts <= result.through
  claim every at: WallTime {
    if result.through < at { is_out_of_window(starts, at, rulebook) }
  }

  date = starts.date.plus_days(rulebook.longest_window())
  Span {
    from: starts,
    through: date.map(it => WallTime { ..starts, date: it }) else wall_time.latest,
  }
}

// Joins the spans that overlap, so that nothing is reported twice.
fn merged(spans: [Span]) -> List<Span> {
  claim every at: WallTime {
    if is_within(spans, at) { is_within(result, at) }
  }

  sorted = spans.sorted_by(it => it.from)
  var found = List<Span>()
  for done, span in sorted {
    invariant every it in sorted[..done] {
      any wider in found { wider.from <= it.from and it.through <= wider.through }
    }

    invariant every it in sorted[done..] {
      if found.last() is some(last) { last.from <= it.from }
    }

    if found.last() is some(last) and span.from <= last.through {
      found[found.size - 1].through = max(last.through, span.through)
    } else {
      found.push(span)
    }
  }

  found
}

// What the claims mean by their terms

internal spec fn is_within(spans: [Span], at: WallTime) -> Bool {
  any span in spans { span.from <= at <= span.through }
}

// A match with this start counts toward no bar at that time.
spec fn is_out_of_window(starts: WallTime, at: WallTime, rulebook: Rulebook) -> Bool {
  at <= starts or starts.date.day_number() + rulebook.longest_window() <= at.date.day_number()
}

// These are the old and new start of a match that moved between the two, or that stayed where the
// edit can reach it.
internal spec fn Starts.bear_on(self, was: WallTime, now: WallTime) -> Bool {
  (was == @early and now == @late)
    or (was == @late and now == @early)
    or (was == now and @early <= now)
}
