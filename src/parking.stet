// Splits a parking fee evenly among the families in the car, in whole cents.
import ../trips { Cost, Family }

// A run with no riders costs nothing, even if the driver paid to park.
pub fn charged(fee: Cost, families: [Family]) -> Cost {
  if families.any(family => family.riders > 0) { fee } else { 0 }
}

// Returns what each family pays in cents, and the odd cent in that, if it has one. The families
// have `paid` some spare cents on earlier runs, and pay the `spare` ones for this run's fare.
pub fn split(
  fee: Cost,
  families: [Family],
  paid: [Size],
  spare: [Size],
) -> (List<Int>, List<Size>) {
  var odd = List.filled(families.size, Size(0))
  in_car = families.count(family => family.riders > 0)
  if in_car == 0 { return (List.filled(families.size, 0), odd) }

  for _ in 0..fee.units % in_car {
    turns = List.filled_by(families.size, i => (is_passed_over(families, spare, odd, i), paid[i]))
    next = turns.find_min_by(turn => turn) else panic("somebody is in the car")
    odd[next] = 1
  }

  even = fee.units / in_car
  (List.filled_by(families.size, i => if families[i].riders > 0 { even + odd[i] } else { 0 }), odd)
}

// A family can't take the next odd cent if it isn't in the car, if it has one already, or if that
// would put it two cents ahead of a neighbor with as many riders.
fn is_passed_over(families: [Family], spare: [Size], odd: [Size], member: Int) -> Bool {
  family = families[member]
  if family.riders == 0 or odd[member] > 0 { return true }
  for i, other in families {
    if other.stop == family.stop and other.riders == family.riders {
      if spare[member] > spare[i] + odd[i] { return true }
    }
  }

  false
}
