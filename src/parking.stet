// Splits a parking fee evenly among the families in the car, in whole cents.
import ./rounding { wins_tie }
import ../trips { Cost, Family }

part proofs/parking

// What a family pays before any odd cent, in cents.
pub spec fn even_part(fee: Cost, families: [Family], family: Family) -> Int {
  in_car = families.count(each => each.riders > 0)
  if family.riders > 0 and in_car > 0 { fee.units / in_car } else { 0 }
}

pub spec fn are_neighbors(a: Family, b: Family) -> Bool {
  a.stop == b.stop and a.riders == b.riders
}

// Whether the `odd` cents were given in turn, and left no family two cents ahead of a neighbor. A
// family goes without while a later one pays only if it paid a spare cent, and a neighbor of its
// that didn't is at least as late in turn as that one.
pub spec fn keeps_turns(families: [Family], paid: [Size], spare: [Size], odd: [Size]) -> Bool {
  opaque

  families.size <= spare.size and families.size <= odd.size and every i, a in families {
    every j, b in families {
      (if are_neighbors(a, b) { spare[i] + odd[i] <= spare[j] + odd[j] + 1 })
        and if odd[i] > odd[j] and b.riders > 0 and wins_tie(paid, j, i) {
          (not are_neighbors(a, b) or spare[i] < spare[j]) and any k, c in families {
            are_neighbors(b, c) and spare[k] < spare[j] and not wins_tie(paid, k, i)
          }
        }
    }
  }
}

// A run with no riders costs nothing, even if the driver paid to park.
pub fn charged(fee: Cost, families: [Family]) -> Cost {
  if families.any(family => family.riders > 0) { fee } else { 0 }
}

// Returns what each family pays in cents, and the odd cent in that, if it has one. The families
// have `paid` some spare cents on earlier runs, and pay the `spare` ones for this run's fare.
pub fn split(
  fee: Cost,
  families: [Family],
  paid: [Size],
  spare: [Size],
) -> (List<Int>, List<Size>) {
  spec cents = result.0
  spec odd_cents = result.1

  proved require families.size <= paid.size, families.size <= spare.size
  proved require every count in spare { count <= 1 }
  claim never panics
  claim cents.size == families.size and odd_cents.size == families.size
  claim cents.sum() == charged(fee, families).units
  claim every part in cents { 0 <= part <= fee.units }
  claim every i, family in families {
    cents[i] == even_part(fee, families, family) + odd_cents[i]
      and odd_cents[i] <= min(family.riders, 1)
  }

  claim keeps_turns(families, paid, spare, odd_cents)

  // With their spare cents, neighbors are within a cent, and one that has paid more isn't ahead.
  claim every i, a in families {
    every j, b in families {
      if are_neighbors(a, b) {
        gap = spare[i] + odd_cents[i] - spare[j] - odd_cents[j]
        gap <= 1 and (paid[i] <= paid[j] or spare[i] > spare[j] or gap <= 0)
      }
    }
  }

  var odd = List.filled(families.size, Size(0))
  in_car = families.count(family => family.riders > 0)
  if in_car == 0 { return (List.filled(families.size, 0), odd) }

  for given in 0..fee.units % in_car {
    invariant odd.size == families.size and odd.sum() == given
    invariant every i, family in families { odd[i] <= min(family.riders, 1) }
    invariant keeps_turns(families, paid, spare, odd)

    proof somebody_is_left(families, odd)
    turns = List.filled_by(families.size, i => (is_passed_over(families, spare, odd, i), paid[i]))
    next = turns.find_min_by(turn => turn) else panic("somebody is in the car")
    odd[next] = 1
  }

  even = fee.units / in_car
  parts = List.filled_by(families.size, i => if families[i].riders > 0 { even + odd[i] } else { 0 })
  proof parts_add_up(families, even, odd, parts)
  (parts, odd)
}

// A family can't take the next odd cent if it isn't in the car, if it has one already, or if that
// would put it two cents ahead of a neighbor.
fn is_passed_over(families: [Family], spare: [Size], odd: [Size], member: Int) -> Bool {
  proved require 0 <= member < families.size, families.size <= spare.size, families.size <= odd.size
  proved require every count in odd { count <= 1 }
  proved require every count in spare { count <= 1 }
  claim never panics
  claim result
    == (families[member].riders == 0 or odd[member] > 0 or any i, other in families {
      are_neighbors(families[member], other) and spare[member] > spare[i] + odd[i]
    })

  family = families[member]
  if family.riders == 0 or odd[member] > 0 { return true }
  for i, other in families {
    if other.stop == family.stop and other.riders == family.riders {
      if spare[member] > spare[i] + odd[i] { return true }
    }
  }

  false
}
