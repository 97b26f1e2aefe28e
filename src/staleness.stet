// Finds the rows that stand in the way of a commit, for SKIP STALE and for a resume to skip from
// the start. They may have grown to any size, so they're read one at a time.
import ./entries { Entry }
import ./fixes { find_matches, includes, is_matched, max_rows, Scope }
import ./handovers { Handover, needs_key_from, unhindered }
import ./rejection { Rejection }
import ./resumes { Resume }
import ./reversals { Reversal }
import ./rows { Change, FixNumber, RowId }
import ./skips { is_among, max_skipped, Reason, Skip }
import ./spans { Span }
import ./state { State }
import ./undos
import ./statements { Statement }

pub fn of_fix(
  state: State,
  statements: [Statement],
  scope: Scope,
  changes: [Change],
) -> List<Skip> {
  // It finds each row that differs or newly matches.
  claim if succeeds {
    every change in changes {
      state.stored(change.id) == change.before or is_among(result, change.id)
    }
      and every id: RowId {
        if is_matched(state, statements, scope, id) {
          includes(changes, id) or is_among(result, id)
        }
      }
  }

  // No row that remains needs a key from one that doesn't.
  claim if succeeds {
    every change in changes {
      every holder: RowId {
        if needs_key_from(state, change, holder) and not is_among(result, change.id) {
          includes(changes, holder) and not is_among(result, holder)
        }
      }
    }
  }

  // It finds none if the commit would go through.
  claim if (scope.resume?.is_current_in(state) else true)
      and fixes.start_from_matches(state, statements, scope, changes)
      and state.has_room_for(changes) {
    succeeds and result.is_empty()
  }

  if scope.resume is some(resume) and not state.can_resume(resume.fix) {
    fail Rejection(:stale, "another resume of that fix has been committed")
  }

  var stale = new_rows(state, statements, scope, changes)
  unchanged = unchanged_rows(state, changes)
  needed = handovers.as_stored(state, changes)
  remaining = unhindered(unchanged, needed)
  prove every change in changes {
    every holder: RowId {
      if needs_key_from(state, change, holder) {
        needed.has(Handover { from: holder, to: change.id })
      }
    }
  }

  prove if fixes.start_from_matches(state, statements, scope, changes)
      and state.has_room_for(changes) {
    every change in changes { remaining.has(change.id) }
  } by {
    prove every handover in needed { includes(changes, handover.from) }
  }

  spec new = stale
  for done, change in changes {
    invariant every id: RowId {
      is_among(stale, id)
        == (is_among(new, id) or (includes(changes[..done], id) and not remaining.has(id)))
    }

    if remaining.has(change.id) { continue }
    reason: Reason = if unchanged.has(change.id) { :key } else { :changed }
    stale.push(Skip { id: change.id, name: change.name(), reason })
  }

  prove every skip in stale { is_among(stale, skip.id) }
  stale
}

fn unchanged_rows(state: State, changes: [Change]) -> Set<RowId> {
  claim every id: RowId {
    result.has(id)
      == (includes(changes, id)
        and every change in changes { change.id != id or state.stored(id) == change.before })
  }

  var unchanged = Set.of(changes.map(change => change.id))
  for change in changes {
    if state.version(change.id) != change.before { unchanged.swap_remove(change.id) }
  }

  unchanged
}

fn new_rows(state: State, statements: [Statement], scope: Scope, changes: [Change]) -> List<Skip> {
  claim if succeeds {
    every id: RowId {
      is_among(result, id)
        == (is_matched(state, statements, scope, id) and not includes(changes, id))
    }
  }

  claim if fixes.start_from_matches(state, statements, scope, changes) { succeeds }

  previewed = Set.of(changes.map(change => change.id))
  names = find_matches(state, statements, scope, previewed, max_skipped, cells => cells[0].value)
    else fail skips.too_many()

  var new = List<Skip>()
  for id, name in take names { new.push(Skip { id, name, reason: :new }) }
  new
}

// Returns a skip for each row whose new key is held outside the preview, and so on. Those don't
// count toward a fix's text, so this comes before the plan, and holds one row at a time.
pub fn of_resume(
  state: State,
  statements: [Statement],
  resume: Resume,
  number: FixNumber,
) -> List<Skip> {
  claim if succeeds {
    every skip in result { resume.reaches(skip.id) }
  }

  var matched = Set<RowId>(), needed = List<Handover>()
  for id in candidates(state, statements, resume) {
    invariant every other in matched { resume.reaches(other) }

    before = state.version(id)
    :live(cells) = before else continue
    after = fixes.outcome(statements, id.0, cells, number) else continue
    matched.add(id)
    needed.append(handovers.as_stored(state, [Change { id, before, after }]))
  }

  hindered = matched.difference(unhindered(matched, needed))
  skips.check_count(hindered.size)
  hindered.map(id => {
    name = state.version(id).primary_key() else panic("a row that matches is live")
    Skip { id, name, reason: :key }
  })
}

// Returns some of the rows that the resume reaches, including all that match.
fn candidates(state: State, statements: [Statement], resume: Resume) -> List<RowId> {
  claim if succeeds {
    every id in result { resume.reaches(id) }
  }

  match resume.reach {
    :waiting(ids) => ids.keys()
    :all_but(changed) => {
      found = find_matches(state, statements, Scope {}, changed, max_rows + max_skipped, _ => ())
        else fail Rejection(:limit, "a fix can have {max_rows} rows, and skip {max_skipped}")
      found.keys()
    }
  }
}

pub fn of_undo(state: State, undone: Span, reversals: [Reversal]) -> List<Skip> {
  var stale = List<Skip>(), unchanged = List<read Reversal>(), rest = copy undone
  for reversal in reversals {
    id = reversal.change.id
    if state.version(id) == reversal.current() {
      unchanged.push(reversal)
    } else {
      stale.push(Skip { id, name: reversal.name(), reason: :changed })
      rest.skipped.add(id)
    }
  }

  // These rows are as they were previewed, so they're still within the limit on text.
  for at, fresh in undos.plan(state, rest) {
    if fresh.obstacles != unchanged[at].obstacles {
      stale.push(Skip { id: fresh.change.id, name: fresh.name(), reason: :key })
    }
  }

  stale + skips.knock_on(unchanged.map(reversal => Entry.of_reversal(reversal)), stale)
}
