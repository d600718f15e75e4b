import ./samples { family }

const nothing: List<Size> = [0, 0, 0]

fn far_apart() -> List<Family> {
  [family("Ito", "Elm"), family("Diaz", "Oak", 2), family("Berg", "Farm")]
}

// Ito and Berg have the same stop and riders.
fn with_neighbors() -> List<Family> {
  [family("Ito", "Elm"), family("Diaz", "Oak"), family("Berg", "Elm")]
}

test "the families in the car pay the same, however many children each has" {
  var families = far_apart()
  expect split(3, families, nothing, nothing) == ([100, 100, 100], [0, 0, 0])
  families[0].riders = 0
  expect split(3.01, families, nothing, nothing) == ([0, 151, 150], [0, 1, 0])
}

test "if nobody rides, nobody pays" {
  expect split(2.51, [family("Ito", "Elm", 0)], [0], [0]) == ([0], [0])
}

test "odd cents go to those who have paid the fewest before, and then to the earliest" {
  expect split(1, far_apart(), nothing, nothing).0 == [34, 33, 33]
  expect split(0.02, far_apart(), nothing, nothing).0 == [1, 1, 0]
  expect split(1, far_apart(), [2, 1, 1], nothing).0 == [33, 34, 33]
  expect split(0.02, far_apart(), [9, 9, 0], nothing).0 == [1, 0, 1]
}

test "a spare cent on the same run doesn't change whose turn it is" {
  var families = with_neighbors()
  families[2].riders = 2
  expect split(1, families, nothing, [1, 0, 0]).0 == [34, 33, 33]
  expect split(1, far_apart(), nothing, [1, 0, 0]).0 == [34, 33, 33]
  expect split(1, with_neighbors(), nothing, [1, 0, 1]).0 == [34, 33, 33]
}

test "a family is passed over if it would be two cents ahead of a neighbor" {
  expect split(1, with_neighbors(), nothing, [1, 0, 0]).0 == [33, 34, 33]

  // That's so even if the neighbor has paid many more on earlier runs.
  expect split(1, with_neighbors(), [0, 7, 5], [1, 0, 0]).0 == [33, 33, 34]
}

test "once its neighbor has an odd cent, a family that was passed over has its turn" {
  expect split(0.02, with_neighbors(), [0, 7, 5], [1, 0, 0]).0 == [1, 0, 1]
}
