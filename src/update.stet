// Carries a figure's callouts and folds over to a newer capture.
import ./block_search
import ./capture { Capture, Target }
import ./compare { Comparison }
import ./figure { Callout, Figure, Flag, Mark }
import ./follow
import ./folds
import ./live
import ./matching { Matcher }
import ./moves
import ./phrase_search
import ./slips

spec fn count_of(figure: Figure, mark: Mark) -> Int {
  figure.callouts.count(each => each.mark == mark) + figure.flags.count(each => each.mark == mark)
}

// Says whether a callout in the newer capture is on the text that its note was on before, or if
// it's live, on what has taken that text's place.
spec fn is_still_attached(older: Figure, newer: Capture, callout: Callout) -> Bool {
  any was in older.callouts {
    was.mark == callout.mark
      and (moves.is_ordinary_move(older.capture.value, was.target, newer, callout.target)
        or (was.mark.is_live()
          and moves.is_live_move(older.capture.value, was.target, newer, callout.target)))
      and not slips.may_be_slip(older.capture.value, was.target, newer, callout.target)
  }
}

spec fn follows_if_plain(
  older: Capture,
  was: Callout,
  newer: Capture,
  callouts: [Callout],
) -> Bool {
  every place: Target {
    if moves.is_plainly_at(older, was.target, newer, place) {
      callouts.has(Callout { target: place, mark: was.mark })
    }
  }
}

pub fn update(older: Figure, newer: Capture) -> Figure {
  claim result.capture.value == newer

  // No note is lost, changed or doubled. Each is either on a target or flagged.
  claim every mark: Mark { count_of(result, mark) == count_of(older, mark) }

  // No note ends up on text that it wasn't written about.
  claim every callout in result.callouts { is_still_attached(older, newer, callout) }

  // A marker isn't flagged if there's no doubt where its text went.
  claim every was in older.callouts {
    follows_if_plain(older.capture.value, was, newer, result.callouts)
  }

  // Folds follow their lines, and open only for a target. With none before, nothing is hidden.
  claim every line, is_folded in result.folded {
    if folds.must_be_folded(older, newer, line) is some(is_dull) {
      is_folded == (is_dull and not result.has_target_on(line))
    }
  }

  claim if result.folded.has(true) { older.folded.has(true) }

  before = older.capture.value
  proof folds.same_capture_keeps_folds(older)
  proof slips.staying_is_no_slip(before)
  if newer == before { return older }

  var figure = Figure(newer)
  for at, flag in older.flags {
    invariant every mark: Mark {
      count_of(figure, mark) == older.flags[..at].count(each => each.mark == mark)
    }

    invariant not figure.folded.has(true)

    // allow(slow-guard): checking the suggestions costs less than finding them
    figure.add_flag(Flag { ..flag, suggestions: suggestions_for(flag, newer) })
  }

  (comparison, matcher) = (Comparison(before, newer), Matcher(before, newer))
  for at, callout in older.callouts {
    invariant every mark: Mark {
      count_of(figure, mark)
        == older.flags.count(each => each.mark == mark)
          + older.callouts[..at].count(each => each.mark == mark)
    }

    // Without this, the proof takes a much longer search.
    invariant every placed in figure.callouts { is_still_attached(older, newer, placed) }
    invariant every was in older.callouts[..at] {
      follows_if_plain(before, was, newer, figure.callouts)
    }

    invariant not figure.folded.has(true)

    outcome = if callout.mark.is_live() {
      prose = [callout.mark.note[..], callout.mark.caption[..]]
      live.follow_live(before, newer, comparison, matcher, callout.target, prose)
    } else {
      follow.follow(before, newer, comparison, callout.target)
    }

    match slips.checked(before, newer, comparison, matcher, callout.target, outcome) {
      :found(target) => _ = figure.add(Callout { target, mark: callout.mark })
      // allow(slow-guard): checking the suggestions costs less than finding them
      :lost(reason, suggestions) => figure.add_flag(Flag {
        mark: callout.mark,
        reason,
        quote: before.quote(callout.target),
        is_on_lines: callout.target.span is none,
        suggestions,
      })
    }
  }

  dull = folds.carried_folds(older, newer, comparison, matcher)
  for line, is_folded in dull {
    invariant every at in 0..dull.size {
      figure.folded[at] == (at < line and dull[at] and not figure.has_target_on(at))
    }

    invariant every mark: Mark { count_of(figure, mark) == count_of(older, mark) }

    if is_folded { figure.fold(line, line) }
  }

  figure
}

fn suggestions_for(flag: Flag, capture: Capture) -> List<Target> {
  if flag.is_on_lines { return block_search.search_lines(capture, flag.quote) }
  phrase_search.search_words(capture, flag.quote.join(" "))
}
