test "a parabola's top is found between its points, and a level one has it in the middle" {
  expect peak_offset(0.0, 3.0, 2.0) == 0.25 and peak_offset(1.0, 1.0, 0.0) == -0.5
  expect peak_offset(1.0, 1.0, 1.0) == 0.0
}

test "a peak may be at either end, and a level one counts once" {
  expect peaks_of([3.0, 1.0, 2.0, 2.0, 0.0, 1.0]) == [0, 2, 5] and peaks_of([0.0, 0.0, 0.0]) == [0]
}

test "a peak at an end has its top no farther out than that" {
  expect top_of([7.0, 6.0, 1.0], 0) == 0.25 and top_of([1.0, 6.0, 7.0], 2) == 1.75
  expect top_of([7.0, 5.0, 2.0], 0) == 0.0 and top_of([2.0, 5.0, 7.0], 2) == 2.0
}
