import unix { FakeMachine, FakeProcess }

with Machine = FakeMachine.new(), Process = FakeProcess.new()

// A limit that's none can't be learned.
fn report_limits(total: Int?, ulimit: Int?) {
  Machine.memory.answer_next(match total {
    some(bytes) => :ok(unix.Memory { total: bytes, available: 0 })
    none => :failed(:denied)
  })

  Process.resource_limit.answer_next(match ulimit {
    some(bytes) => :ok(bytes, unix.unlimited)
    none => :failed(:denied)
  })
}

test "a need may reach the lowest limit that's known, but not pass it" {
  (total, ulimit) = each(
    (some(500), some(900)),
    (900, 500),
    (500, 500),
    (500, unix.unlimited),
    (500, none),
    (none, 500),
  )
  report_limits(total, ulimit)
  check_room(500)

  needed = each(501, 1000)
  report_limits(total, ulimit)
  expect check_room(needed) fails Shortage(shortage) and shortage == Shortage { needed, limit: 500 }
}

test "with no limit known, the largest game passes" {
  report_limits(none, each(none, some(unix.unlimited)))
  check_room(4 << 32)
}

test "a need that's one byte over the limit looks larger" {
  expect Shortage { needed: 8_192_000_001, limit: 8_192_000_000 }.message()
    == "the game needs 8193 MB of memory, but the limit here is 8192 MB"
  expect Shortage { needed: 2_500_001, limit: 2_500_000 }.message()
    == "the game needs 3 MB of memory, but the limit here is 2 MB"
}
