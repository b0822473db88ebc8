test "a short burst raises the peak, and not the typical level" {
  var motion = List.filled_by(320, i => if i % 2 == 0 { 2.0 } else { -2.0 })
  motion[100..250].fill(-500.0)
  expect Loudness.of(motion) == Loudness { peak: 500.0, typical: 2.0 }
}

test "a window may have fewer samples than blocks" {
  expect Loudness.of([3.0, -1.0, 2.0]) == Loudness { peak: 3.0, typical: 2.0 }
}

test "the threshold follows the quieter half of the day" {
  day = [900.0, 2.0, 3.0, 800.0].map(typical => Loudness { peak: 1e6, typical })
  expect quake_threshold(day, 10.0) == 30.0
  expect quake_threshold(day[..2], 10.0) == 20.0
}
