test "a short burst raises the peak, and not the threshold" {
  var motion = List.filled_by(320, i => if i % 2 == 0 { 2.0 } else { -2.0 })
  motion[100..250].fill(-500.0)
  loudness = Loudness.of(motion, 80.0)
  expect loudness.peak == 500.0 and quake_threshold(loudness.levels, 10.0) == 20.0
}

test "a window may have fewer samples than blocks" {
  seconds = each(1.0, 600.0)
  expect Loudness.of([3.0, -1.0, 2.0], seconds) == Loudness { peak: 3.0, levels: [3.0, 1.0, 2.0] }
}

test "the threshold follows the quieter half of the day" {
  expect quake_threshold([900.0, 2.0, 3.0, 800.0], 10.0) == 30.0
  expect quake_threshold([900.0, 2.0], 10.0) == 20.0
}

test "a short window's levels are the RMS of each of its 32 blocks" {
  // Block k is 1, 7, -1 and -7, whose RMS is 5, times a gain from 1 to 32.
  gains = List.filled_by(32, k => F64(k * 13 % 32 + 1))
  motion = List.filled_by(128, i => [1.0, 7.0, -1.0, -7.0][i % 4] * gains[i / 4])
  expect Loudness.of(motion, each(1.0, 128.0))
    == Loudness { peak: 7.0 * 32.0, levels: gains.map(gain => 5.0 * gain) }
}

test "a window that doesn't divide evenly has fewer blocks, and a short last one" {
  motion = List.filled(16, 1.0) + List.filled(16, 3.0)
  last = each(1.0, 2.0, 3.0)
  expect Loudness.of(motion + [last], 8.0).levels == motion[8..24] + [last]
}

test "a short window has no more than 32 blocks" {
  // Each block of two has one of each size.
  motion = List.filled_by(33, i => if i % 2 == 0 { 1.0 } else { 7.0 })
  expect Loudness.of(motion, 8.0).levels == List.filled(16, 5.0) + [1.0]
}

test "a long window's blocks last up to 4 s, or for one sample if that's longer" {
  (seconds, blocks) = each((180.0, 45), (1800.0, 450), (2000.0, 600), (18_000.0, 1800))
  expect Loudness.of(List.filled(1800, 1.0), seconds).levels.size == blocks
}
