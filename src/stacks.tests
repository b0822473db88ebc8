import ./tally { Rejected }

fn stack_of(used: Int, values: [F64]) -> Stack {
  Stack {
    windows: Tally {
      offered: used + 6,
      used,
      rejected: Rejected { gap: 1, earthquake: 2, flat: 3 },
    },
    band: Band { low_hz: 1.0, high_hz: 2.0 },
    lag_step_seconds: 0.025,
    values,
  }
}

test "each day counts by its used windows" {
  days = [stack_of(0, []), stack_of(3, [1.0, 0.0, -0.5]), stack_of(1, [0.0, 1.0, 0.5])]
  combined = combine(days)
  expect combined.values == [0.75, 0.25, -0.25]
  expect combined.windows
    == Tally { offered: 22, used: 4, rejected: Rejected { gap: 3, earthquake: 6, flat: 9 } }
}

test "days with no used window make no average" {
  combined = combine([stack_of(0, []), stack_of(0, [])])
  expect combined.values.is_empty() and combined.windows.offered == 12
}

test "there has to be a stack to combine" { expect combine([]) fails :no_stacks }

test "stacks from different settings are refused" {
  usual = stack_of(1, [0.5])
  other = each(
    stack_of(1, [0.5, 0.5, 0.5]),
    Stack { ..usual, lag_step_seconds: 0.02 },
    Stack { ..usual, band: Band { low_hz: 1.5, high_hz: 2.0 } },
  )
  expect combine([usual, other]) fails :mismatched_stacks
}

test "a damaged stack is refused" {
  usual = stack_of(1, [0.5])
  damaged = each(
    stack_of(1, []),
    stack_of(0, [0.5]),
    stack_of(-1, [0.5]),
    stack_of(1, [0.5, 0.5]),
    stack_of(1, [F64.nan()]),
    stack_of(1, [-1.1]),
    Stack { ..usual, lag_step_seconds: 0.0 },
    Stack { ..usual, lag_step_seconds: 0.05 },
    Stack { ..usual, lag_step_seconds: 0.0313 },
    Stack { ..usual, band: Band { low_hz: 2.0, high_hz: 2.0 } },
    Stack { ..usual, band: Band { low_hz: 0.0, high_hz: 2.0 } },
    Stack { ..usual, windows: Tally { offered: 2, used: 1 } },
  )
  expect combine([usual, damaged]) fails :bad_stack
}

test "counts that would overflow are refused" {
  huge = stack_of(Int.max_value() - 6, [0.5])
  expect combine([huge, huge]) fails :too_many_windows
}

test "no stacks cause a panic" (stacks: List<Stack>) {
  _ = combine(stacks) catch _ {}
}

test "valid stacks combine into a valid one" (days: List<(u32, i8)>) {
  stacks = days.map(((used, level)) => stack_of(Int(used) + 1, [F64(level) / 128.0, 1.0, -1.0]))
  expect combine(stacks + [stack_of(0, [])]).is_valid()
}
