test "a short burst raises the peak, and not the typical level" {
  var motion = List.filled_by(320, i => if i % 2 == 0 { 2.0 } else { -2.0 })
  motion[100..250].fill(-500.0)
  expect Loudness.of(motion) == Loudness { peak: 500.0, typical: 2.0 }
}

test "a window may have fewer samples than blocks" {
  expect Loudness.of([3.0, -1.0, 2.0]) == Loudness { peak: 3.0, typical: 2.0 }
}

test "the threshold follows the quieter half of the day" {
  day = [900.0, 2.0, 3.0, 800.0].map(typical => Loudness { peak: 1e6, typical })
  expect quake_threshold(day, 10.0) == 30.0
  expect quake_threshold(day[..2], 10.0) == 20.0
}

test "a window's level is the RMS of the sixteenth quietest of its 32 blocks" {
  // Block k is 1, 7, -1 and -7, whose RMS is 5, times a gain from 1 to 32.
  motion = List.filled_by(128, i => [1.0, 7.0, -1.0, -7.0][i % 4] * F64(i / 4 * 13 % 32 + 1))
  expect Loudness.of(motion) == Loudness { peak: 7.0 * 32.0, typical: 5.0 * 16.0 }
}

test "a window that doesn't divide evenly has fewer blocks, and a short last one" {
  // There are 17 blocks, so the last sample decides which half the median is in.
  motion = List.filled(16, 1.0) + List.filled(16, 3.0)
  last = each(1.0, 2.0, 3.0)
  expect Loudness.of(motion + [last]).typical == last
}

test "a window has no more than 32 blocks" {
  // Each block of two has one of each size. In blocks of one, the median would be 1.
  expect Loudness.of(List.filled_by(33, i => if i % 2 == 0 { 1.0 } else { 7.0 })).typical == 5.0
}
