// Finds the fewest transfers that clear the members' balances. A group whose balances add up to
// zero can clear them with one transfer fewer than it has members. So the fewest transfers come
// from splitting the members into the most such groups.
import ./groups { Group, Member }

pub data Transfer { from: Member, to: Member, cents: Int }

// A balance is in cents, and is positive if the member is owed. They have to add up to zero.
pub fn fewest_transfers(balances: [Int]) -> List<Transfer> {
  var left = copy balances, transfers = List<Transfer>()
  for group in longest_chain(balances) { clear(group, edit left, edit transfers) }
  transfers.sort_by(transfer => (transfer.from, transfer.to))
  transfers
}

// Returns as many groups as possible whose balances add up to zero, each inside the next. Once one
// is cleared, only the members that the next one adds are left in it.
fn longest_chain(balances: [Int]) -> List<Group> {
  var chains = List<List<Group>>()
  for index in 0..groups.count {
    group = Group(index)
    var chain = List<Group>(), total = 0
    for member, balance in balances {
      if not groups.has(group, member) { continue }
      total += balance
      inside = chains[groups.minus(group, member)]
      if inside.size > chain.size { chain = inside }
    }

    if total == 0 { chain.push(group) }
    chains.push(chain)
  }

  chains[groups.everyone]
}

// Each transfer clears its payer or its receiver, and the last one clears both.
fn clear(group: Group, edit left: List<Int>, edit transfers: List<Transfer>) {
  for from in 0..left.size {
    for to in 0..left.size {
      cents = min(-left[from], left[to])
      if cents > 0 and groups.has(group, from) and groups.has(group, to) {
        left[from] += cents
        left[to] -= cents
        transfers.push(Transfer { from, to, cents })
      }
    }
  }
}
