// A row that a preview leaves out keeps its keys, so the rows that need those have to be left out
// too. `unhindered` works that out from a list of handovers, which can be found in two ways:
// - `as_stored` asks who has each key now. A fix's SKIP STALE and a new resume need that, since any
//   row may have taken a key, and a changed row may have given one up.
// - `as_previewed` only looks at the preview. SKIP FROM needs that, since what it skips has to
//   follow from the pages, whatever has been written since. An undo's SKIP STALE uses it too, on
//   rows that haven't changed, once `undos.plan` has found the obstacles outside them.
import ./entries { Entry }
import ./rows { Change, Key, RowId }
import ./state { State }

// One row needs a key that another has.
pub data Handover { from: RowId, to: RowId }

// Whether the holder now has one of the keys that the change gives its row.
pub spec fn needs_key_from(state: State, change: Change, holder: RowId) -> Bool {
  any key: Key {
    change.after.holds(change.id.0, key)
      and not change.before.holds(change.id.0, key)
      and state.holds(holder, key)
  }
}

pub fn as_stored(state: State, changes: [Change]) -> List<Handover> {
  claim every handover: Handover {
    result.has(handover) == any change in changes {
      change.id == handover.to and needs_key_from(state, change, handover.from)
    }
  }

  changes.flat_map(change => handovers_to(state, change))
}

fn handovers_to(state: State, change: Change) -> List<Handover> {
  claim every handover: Handover {
    result.has(handover)
      == (change.id == handover.to and needs_key_from(state, change, handover.from))
  }

  var handovers = List<Handover>()
  keys = change.after.keys_not_in(change.before, change.id.0)
  for done, key in keys {
    invariant every handover: Handover {
      handovers.has(handover)
        == (change.id == handover.to
          and any earlier in keys[..done] { state.holds(handover.from, earlier) })
    }

    holder = state.holder_of(key) else continue
    handovers.push_unique(Handover { from: holder, to: change.id })
  }

  handovers
}

// No two rows of a preview need the same key.
pub fn as_previewed(entries: [Entry]) -> List<Handover> {
  var needed_by = Map<Key, Size>(), handovers = Set<Handover>()
  for at, entry in entries {
    for key in entry.needs { needed_by[key] = at }
  }

  for entry in entries {
    for key in entry.gives_up {
      at = needed_by.get(key) else continue
      handovers.add(Handover { from: entry.id, to: entries[at].id })
    }
  }

  handovers.into_list()
}

// Whether these rows need no key from any other.
spec fn is_self_contained(ids: Set<RowId>, handovers: [Handover]) -> Bool {
  every handover in handovers { ids.has(handover.from) or not ids.has(handover.to) }
}

// Returns as many of the candidates as can go ahead without a key from any other row.
pub fn unhindered(candidates: Set<RowId>, handovers: [Handover]) -> Set<RowId> {
  claim candidates.has_all(result) and is_self_contained(result, handovers)
  claim if is_self_contained(candidates, handovers) { result.has_all(candidates) }

  takers = takers_by_holder(handovers)
  var remaining = copy candidates, left_out = takers.keys().filter(id => not candidates.has(id))
  while left_out.pop() is some(id) {
    invariant candidates.has_all(remaining)
    invariant if is_self_contained(candidates, handovers) {
      remaining.has_all(candidates) and every other in left_out { not candidates.has(other) }
    }

    invariant every handover in handovers {
      remaining.has(handover.from) or not remaining.has(handover.to) or left_out.has(handover.from)
    }

    dependents = takers.get(id) else continue
    for done, taker in dependents {
      invariant candidates.has_all(remaining)
      invariant if is_self_contained(candidates, handovers) {
        remaining.has_all(candidates) and every other in left_out { not candidates.has(other) }
      }

      invariant every earlier in dependents[..done] { not remaining.has(earlier) }
      invariant every handover in handovers {
        remaining.has(handover.from)
          or not remaining.has(handover.to)
          or left_out.has(handover.from)
          or handover.from == id
      }

      if remaining.swap_remove(taker) { left_out.push(taker) }
    }
  }

  remaining
}

fn takers_by_holder(handovers: [Handover]) -> Map<RowId, List<RowId>> {
  claim every handover in handovers {
    result.get(handover.from) is some(ids) and ids.has(handover.to)
  }

  claim every from, ids in result {
    every to in ids { handovers.has(Handover { from, to }) }
  }

  var takers = Map<RowId, List<RowId>>()
  for handover in handovers { takers.get_or_insert(handover.from, []).push(handover.to) }
  takers
}
