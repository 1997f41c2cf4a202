expect renumber(Set.of([1, 2]), [5, 3]) == [5, 3]
expect renumber(Set.of([1, 2, 4]), [2, 1]) == [3, 5]

// The first free code is 2, but a later arrival is keeping that.
expect renumber(Set.of([1]), [1, 2]) == [3, 2]

// Codes don't run out just because the highest is in use.
expect renumber(Set.of([max_staff_code]), [max_staff_code]) == [1]

test "the last free code is used, and then they run out" {
  var taken = Set<StaffCode>()
  for code in 1..max_staff_code { taken.add(code) }
  expect renumber(taken, [1]) == [max_staff_code]
  expect renumber(taken, [1, 2]) is none
}
