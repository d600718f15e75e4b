// Rounds exact Shapley values to whole cents, without changing their total.
import ./shapley { order_count }

// Whether the value at `i` is owed a spare cent before the one at `j`. It is if it loses more by
// being rounded down, or loses the same and wins the tie.
pub spec fn comes_first(paid: [Size], i: Int, exact_i: Int, j: Int, exact_j: Int) -> Bool {
  (lost_i, lost_j) = (exact_i.floor_mod(order_count), exact_j.floor_mod(order_count))
  lost_i > lost_j or (lost_i == lost_j and wins_tie(paid, i, j))
}

// A tie goes to the one that has paid fewer spare cents before, and then to the earlier one.
pub spec fn wins_tie(paid: [Size], i: Int, j: Int) -> Bool {
  0 <= i < paid.size
    and 0 <= j < paid.size
    and (paid[i] < paid[j] or (paid[i] == paid[j] and i < j))
}

// Rounds every value down, and gives the spare cents to the values that lost the most. Of those
// that lost the same, the one that has `paid` the fewest spare cents before comes first, and then
// the earliest. A cent is `order_count` units of `exact`.
pub fn to_cents(exact: [Int], paid: [Size]) -> List<Int> {
  proved require exact.sum() % order_count == 0, paid.size == exact.size
  proved require exact.size * order_count <= Int.max_value()  // What they lose is added up.
  claim never panics
  claim result.size == exact.size
  claim result.sum() * order_count == exact.sum()

  // Each value moves by less than a cent, so one that's already whole stays as it is.
  claim every i in 0..exact.size {
    -order_count < exact[i] - result[i] * order_count < order_count
  }

  // No value is rounded up while one that comes first is rounded down.
  claim every i in 0..exact.size {
    every j in 0..exact.size {
      if result[i] * order_count > exact[i] and result[j] * order_count <= exact[j] {
        comes_first(paid, i, exact[i], j, exact[j])
      }
    }
  }

  // A spare cent never leaves someone who owes less paying more.
  claim every i in 0..exact.size {
    every j in 0..exact.size {
      if exact[i] < exact[j] { result[i] <= result[j] }
    }
  }

  var cents = exact.map(value => value.floor_div(order_count))
  var lost = exact.map(value => value.floor_mod(order_count))
  prove every n in 0..=exact.size {
    cents[..n].sum() * order_count + lost[..n].sum() == exact[..n].sum()
  }

  spare_cents = lost.sum() / order_count
  for given in 0..spare_cents {
    invariant lost.sum() == (spare_cents - given) * order_count
    invariant every i in 0..exact.size {
      cents[i] * order_count + lost[i] == exact[i] and -order_count < lost[i] < order_count
    }

    invariant every i in 0..exact.size {
      every j in 0..exact.size {
        lost[j] - lost[i] < order_count
          or (lost[j] - lost[i] == order_count and wins_tie(paid, i, j))
      }
    }

    ranks = List.filled_by(exact.size, i => (-lost[i], paid[i]))
    next = ranks.find_min_by(rank => rank) else panic("a spare cent was lost by some value")
    cents[next] += 1
    lost[next] -= order_count
  }

  cents
}
