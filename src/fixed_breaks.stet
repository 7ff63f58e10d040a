// The rule that no swap moves a fixed break, and why only the next one has to be looked at.
import ./fills { Slack, is_slack_after, shift_of }
import ./log { Log }

// The rule itself: a song of this length in slot `at` would move some fixed break.
pub spec fn moves_fixed_break(log: Log, at: Size, length: Int) -> Bool {
  require at < log.slots.size

  any other in 0..log.slots.size {
    log.slots[other].content is :break(pause)
      and pause.timing is :fixed
      and shift_of(log, at, length - log.slots[at].length, other) != 0
  }
}

pub spec fn is_next_fixed(log: Log, at: Size, slot: Size) -> Bool {
  at < slot < log.slots.size
    and log.slots[slot].is_fixed()
    and every between in at + 1..slot { not log.slots[between].is_fixed() }
}

pub fn next_fixed(log: Log, at: Size) -> Size? {
  claim match result {
    some(slot) => is_next_fixed(log, at, slot)
    none => every later in at + 1..log.slots.size { not log.slots[later].is_fixed() }
  }

  for later in at + 1..log.slots.size {
    if log.slots[later].is_fixed() { return later }
  }

  none
}

// A song that leaves the next fixed break where it is moves no later one.
pub proof fn only_next_fixed_counts(log: Log, at: Size, slack: [Slack], next: Size?, length: Int) {
  require is_slack_after(log, at, slack)
  require match next {
    some(slot) => is_next_fixed(log, at, slot)
    none => every later in at + 1..log.slots.size { not log.slots[later].is_fixed() }
  }

  require log.has_song(at)
  claim moves_fixed_break(log, at, length)
    == (next is some(slot)
      and not (-slack[slot].grow <= length - log.slots[at].length <= slack[slot].shrink))

  change = length - log.slots[at].length
  if next is some(slot) {
    fills.slack_gives_shift(log, at, slack, change, slot)
    if shift_of(log, at, change, slot) == 0 {
      prove every later in slot..log.slots.size { shift_of(log, at, change, later) == 0 }
    }
  }
}
