// Finds the fewest transfers that clear the members' balances. A group whose balances add up to
// zero can clear them with one transfer fewer than it has members. So the fewest transfers come
// from splitting the members into the most such groups.
import ./groups { Group, Member }

pub data Transfer { from: Member, to: Member, cents: Int }

// This leaves room to add up all the members' balances in 64 bits.
pub const max_balance = 1_000_000_000_000_000_000

pub spec fn are_balances(balances: [Int]) -> Bool {
  balances.size <= groups.max_members
    and balances.sum() == 0
    and every balance in balances { -max_balance <= balance <= max_balance }
}

// What a member receives, less what it pays.
pub spec fn gain(transfers: [Transfer], member: Int) -> Int {
  transfers.sum(
    each => (if each.to == member { each.cents } else { 0 })
      - if each.from == member { each.cents } else { 0 }
  )
}

// Whether it's some amount from a member who owes to one who is owed.
pub spec fn repays(balances: [Int], transfer: Transfer) -> Bool {
  transfer.from < balances.size
    and transfer.to < balances.size
    and transfer.cents > 0
    and balances[transfer.from] < 0
    and balances[transfer.to] > 0
}

// Whether the transfers so far leave these balances, with none taken past zero.
spec fn leaves(balances: [Int], transfers: [Transfer], left: [Int]) -> Bool {
  left.size == balances.size
    and left.sum() == 0
    and transfers.all(transfer => repays(balances, transfer))
    and every i, balance in balances {
      left[i] == balance - gain(transfers, i) and min(balance, 0) <= left[i] <= max(balance, 0)
    }
}

// A balance is in cents, and is positive if the member is owed.
pub fn fewest_transfers(balances: [Int]) -> List<Transfer> {
  proved require are_balances(balances)
  claim never panics
  claim every member, balance in balances { gain(result, member) == balance }
  claim every transfer in result { repays(balances, transfer) }
  claim every i in 1..result.size {
    (result[i - 1].from, result[i - 1].to) <= (result[i].from, result[i].to)
  }

  var left = copy balances, transfers = List<Transfer>()
  chain = longest_chain(balances)
  for at, group in chain {
    invariant leaves(balances, transfers, left)
    invariant if at > 0 and chain[at - 1] == groups.everyone {
      every balance in left { balance == 0 }
    }

    transfers.append(clear(group, edit left))
  }

  transfers.sort_by(transfer => (transfer.from, transfer.to))
  transfers
}

// Returns as many groups as possible whose balances add up to zero, each inside the next. Once one
// is cleared, only the members that the next one adds are left in it.
fn longest_chain(balances: [Int]) -> List<Group> {
  proved require are_balances(balances)
  claim never panics
  claim result.last() == groups.everyone

  var chains = List<List<Group>>()
  for index in 0..groups.count {
    group = Group(index)
    var chain = List<Group>(), total = 0
    for member, balance in balances {
      invariant total.abs() <= member * max_balance
      invariant if group == groups.everyone { total == balances[..member].sum() }

      if not groups.has(group, member) { continue }
      total += balance
      inside = chains[groups.minus(group, member)]
      if inside.size > chain.size { chain = inside }
    }

    if total == 0 { chain.push(group) }
    chains.push(chain)
  }

  chains[groups.everyone]
}

// Each transfer clears its payer or its receiver, and the last one clears both.
fn clear(group: Group, edit left: List<Int>) -> List<Transfer> {
  proved require are_balances(left)
  claim never panics
  claim leaves(old left, result, left)
  claim if group == groups.everyone {
    every balance in left { balance == 0 }
  }

  var transfers = List<Transfer>()
  for from in 0..left.size {
    invariant leaves(old left, transfers, left)

    for to in 0..left.size {
      invariant leaves(old left, transfers, left)
      invariant if group == groups.everyone {
        every i in 0..from {
          every j in 0..left.size { left[i] >= 0 or left[j] <= 0 }
        }
      }

      invariant if group == groups.everyone {
        every j in 0..to { left[from] >= 0 or left[j] <= 0 }
      }

      cents = min(-left[from], left[to])
      if cents > 0 and groups.has(group, from) and groups.has(group, to) {
        left[from] += cents
        left[to] -= cents
        transfers.push(Transfer { from, to, cents })
      }
    }
  }

  transfers
}
