expect scaled_to_budget([1, 1, 1]) == [34, 33, 33]
expect scaled_to_budget([100, 0, 60, 40]) == [50, 0, 30, 20]
expect scaled_to_budget([68, 67, 66]) == [34, 33, 33]
expect scaled_to_budget([41, 40, 40]) == [34, 33, 33]

test "scaling keeps each share within a point of its proportion" (given: List<Points>) {
  whole = spent(given)
  if whole == 0 { return }
  for at, share in scaled_to_budget(given) {
    expect (share * whole - 100 * given[at]).abs() < whole
  }
}
