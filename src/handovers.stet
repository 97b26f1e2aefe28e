// A row that a preview leaves out keeps its keys, so the rows that need those have to be left out
// too.
import ./rows { Change, RowId }
import ./state { State }

// One row needs a key that another has.
pub data Handover { from: RowId, to: RowId }

// Returns a handover from each row that now has one of the change's new keys.
pub fn needed_for(state: State, change: Change) -> List<Handover> {
  var handovers = List<Handover>()
  for key in change.after.keys_not_in(change.before, change.id.0) {
    holder = state.holder_of(key) else continue
    handovers.push_unique(Handover { from: holder, to: change.id })
  }

  handovers
}

// Returns as many of the candidates as can go ahead without a key from any other row.
pub fn unhindered(take candidates: Set<RowId>, handovers: [Handover]) -> Set<RowId> {
  var takers = Map<RowId, List<RowId>>()
  for handover in handovers { takers.get_or_insert(handover.from, []).push(handover.to) }

  var left_out = takers.keys().filter(id => not candidates.has(id))
  while left_out.pop() is some(id) {
    for taker in takers.get(id) else continue {
      if candidates.swap_remove(taker) { left_out.push(taker) }
    }
  }

  candidates
}
