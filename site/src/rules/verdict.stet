// Whether a line is at its mark, and if it isn't, whether the remaining wheels could bring it
// there.
import ./balance { Space, Weight, balances, is_balanced, is_past_saving }
import ./fraction { Fraction }

// A cross is only the player's note, and a wheel can be put over it. So a line that needs one of
// its crossed spaces is `blocked`, and `impossible` is kept for one that no placement could save.
pub type Verdict = balanced | possible | blocked | impossible

// `filled` is `spaces` with any number of spare wheels added where there's no wheel, each at most
// once.
pub spec fn is_placement(filled: [Space], spaces: [Space], spare: [Weight]) -> Bool {
  filled.size == spaces.size and every i in 0..spaces.size {
    filled[i] == spaces[i]
      or (spaces[i] is not :wheel(_)
        and filled[i] is :wheel(weight)
        and spare.has(weight)
        and every j in 0..filled.size { j == i or filled[j] != filled[i] })
  }
}

pub spec fn keeps_crosses(filled: [Space], spaces: [Space]) -> Bool {
  every i in 0..min(spaces.size, filled.size) {
    if spaces[i] == :crossed { filled[i] == :crossed }
  }
}

pub fn judge(spaces: [Space], mark: Fraction, spare: [Weight]) -> Verdict {
  claim (result == :balanced) == balances(spaces, mark)
  claim (result == :impossible) == every filled: List<Space> {
    not (is_placement(filled, spaces, spare) and balances(filled, mark))
  }

  claim (result is :blocked | :impossible) == every filled: List<Space> {
    not (is_placement(filled, spaces, spare)
      and keeps_crosses(filled, spaces)
      and balances(filled, mark))
  }

  if search(spaces, mark, spare, 0, covers_crosses: false) is not none {
    if is_balanced(spaces, mark) { :balanced } else { :possible }
  } else if search(spaces, mark, spare, 0, covers_crosses: true) is not none {
    :blocked
  } else {
    :impossible
  }
}

spec fn is_sought(
  filled: [Space],
  spaces: [Space],
  mark: Fraction,
  spare: [Weight],
  from: Int,
  covers_crosses: Bool,
) -> Bool {
  is_placement(filled, spaces, spare)
    and balances(filled, mark)
    and (covers_crosses or keeps_crosses(filled, spaces))
    and every i in 0..min(from, spaces.size) { filled[i] == spaces[i] }
}

// Tries every placement in the spaces from the index `from` on, until one balances.
fn search(
  spaces: [Space],
  mark: Fraction,
  spare: [Weight],
  from: Size,
  covers_crosses: Bool,
) -> List<Space>? {
  claim if result is some(filled) { is_sought(filled, spaces, mark, spare, from, covers_crosses) }
  claim if result is none {
    every filled: List<Space> {
      not is_sought(filled, spaces, mark, spare, from, covers_crosses)
    }
  }

  if from >= spaces.size {
    return if is_balanced(spaces, mark) { copy spaces } else { none }
  }

  if is_past_saving(spaces, mark, from) {
    prove every filled: List<Space> {
      if is_sought(filled, spaces, mark, spare, from, covers_crosses) {
        balance.exact_torque(filled, mark) > 0
      }
    } by {
      balance.weight_beyond_the_mark_tips_it_further(filled, spaces, mark, from)
    }

    return none
  }

  if search(spaces, mark, spare, from + 1, covers_crosses) is some(found) { return found }
  if spaces[from] is :wheel(_) or (spaces[from] == :crossed and not covers_crosses) { return none }

  for tried, weight in spare {
    invariant every filled: List<Space> {
      if is_sought(filled, spaces, mark, spare, from, covers_crosses) {
        filled[from] is :wheel(needed) and not spare[..tried].has(needed)
      }
    }

    if spaces.has(:wheel(weight)) { continue }
    var next: List<Space> = copy spaces
    next[from] = :wheel(weight)
    if search(next, mark, spare, from + 1, covers_crosses) is some(found) { return found }
  }

  none
}
