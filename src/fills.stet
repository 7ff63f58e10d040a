// How a swap's change in length travels down the log, as the fills take it up.
import ./log { Log, Slot }

// The rule itself: how far the start of slot `other` moves, if slot `at` gets longer by `change`.
// The log's size stands for its end.
pub spec fn shift_of(log: Log, at: Size, change: Int, other: Size) -> Int {
  require other <= log.slots.size

  if other <= at { return 0 }
  if other == at + 1 { return change }
  slot = log.slots[other - 1]
  arriving = shift_of(log, at, change, other - 1)
  arriving + length_after(slot, arriving) - slot.length
}

// A fill makes up for a late or an early start as far as its limits allow. No other slot does.
pub spec fn length_after(slot: Slot, shift: Int) -> Int {
  if slot.content is :break(pause) and pause.timing is :fill(shortest, longest) {
    min(max(slot.length - shift, shortest), longest)
  } else {
    slot.length
  }
}

// How far some fills can shrink, and how far they can grow, in all.
pub data Slack { shrink: Size = 0, grow: Size = 0 }

pub fn slack_of(slot: Slot) -> Slack {
  if slot.content is :break(pause) and pause.timing is :fill(shortest, longest) {
    Slack { shrink: slot.length - shortest, grow: longest - slot.length }
  } else {
    Slack {}
  }
}

// Returns what's left of a change once these fills have taken up all that they can.
pub fn Slack.left_of(self, change: Int) -> Int { change - change.clamp(-@grow, @shrink) }

// For each slot, and then for the log's end, returns the slack of the fills between slot `at` and
// there. Fills in a row take up as much as a single one with all their slack would, so this says
// how far any song would move any slot.
pub fn slack_after(log: Log, at: Size) -> List<Slack> {
  require at < log.slots.size

  var slack = List.filled(at + 2, Slack {})
  for later in at + 1..log.slots.size {
    own = slack_of(log.slots[later])
    slack.push(Slack {
      shrink: slack[later].shrink + own.shrink,
      grow: slack[later].grow + own.grow,
    })
  }

  slack
}
