part of carpool

proof fn none_exceeds_the_sum(shares: [Share]) {
  require every share in shares { share.total >= 0 }
  claim every share in shares { share.total <= shares.sum(each => each.total) }
}

proof fn totals_are_fares_and_own_costs(shares: [Share]) {
  require every share in shares {
    share.total.units == ride_cents(share) + share.extras.sum(extra => extra.cost).units
  }

  claim shares.sum(share => share.total.units)
    == shares.sum(share => share.for_distance.units + share.for_tolls.units)
      + shares.sum(share => share.for_riders.units + share.extras.sum(extra => extra.cost).units)
}

proof fn items_add_up_to_fares(shares: [Share], fare_cents: [Int]) {
  require shares.size == fare_cents.size
  require every i, share in shares {
    share.for_distance.units + share.for_tolls.units == fare_cents[i]
  }

  claim shares.sum(share => share.for_distance.units + share.for_tolls.units) == fare_cents.sum()
}

proof fn all_but_one_are_due(shares: [Share], driver: Int) {
  require 0 <= driver < shares.size
  require every j, share in shares {
    share.due_to_driver == if j == driver { 0 } else { share.total }
  }

  claim shares.sum(share => share.due_to_driver)
    == shares.sum(share => share.total) - shares[driver].total
}
