// Says whether a game's tables are too large for this machine.
import unix { Machine, Process }

const megabyte = 1_000_000

// Both amounts are in bytes.
pub data Shortage { needed: Int, limit: Int }

// The amounts are rounded apart, so that they never look equal.
pub fn Shortage.message(self) -> Text {
  (needed, limit) = (@needed.ceil_div(megabyte), @limit / megabyte)
  "the game needs {needed} MB of memory, but the limit here is {limit} MB"
}

// A limit that can't be learned is ignored.
pub fn check_room(needed: Int) fails Shortage {
  // Only a limit that the system reported, and that's less than the need, refuses a game.
  claim if fails Shortage(shortage) {
    shortage.needed == needed
      and shortage.limit < needed
      and ((last Machine.memory returned :ok(found) and shortage.limit == found.total)
        or (last Process.resource_limit(:memory) returned :ok(soft, _) and shortage.limit == soft))
  }

  var limits = List<Int>()

  // In a container with a lower limit, that's the total.
  if Machine.memory() is :ok(machine) { limits.push(machine.total) }
  if Process.resource_limit(:memory) is :ok(ulimit, _) { limits.push(ulimit) }
  if limits.min() is some(limit) and needed > limit { fail Shortage { needed, limit } }
}
