// How a swap's change in length travels down the log, as the fills take it up.
import ./log { Log, Slot }

// The rule itself: how far the start of slot `other` moves, if slot `at` gets longer by `change`.
// The log's size stands for its end.
pub spec fn shift_of(log: Log, at: Size, change: Int, other: Size) -> Int {
  require other <= log.slots.size

  if other <= at { return 0 }
  if other == at + 1 { return change }
  slot = log.slots[other - 1]
  arriving = shift_of(log, at, change, other - 1)
  arriving + length_after(slot, arriving) - slot.length
}

// A fill makes up for a late or an early start as far as its limits allow. No other slot does.
pub spec fn length_after(slot: Slot, shift: Int) -> Int {
  if slot.content is :break(pause) and pause.timing is :fill(shortest, longest) {
    min(max(slot.length - shift, shortest), longest)
  } else {
    slot.length
  }
}

// How far some fills can shrink, and how far they can grow, in all.
pub data Slack { shrink: Size = 0, grow: Size = 0 }

pub fn slack_of(slot: Slot) -> Slack {
  if slot.content is :break(pause) and pause.timing is :fill(shortest, longest) {
    Slack { shrink: slot.length - shortest, grow: longest - slot.length }
  } else {
    Slack {}
  }
}

// Returns what's left of a change once these fills have taken up all that they can.
pub fn Slack.left_of(self, change: Int) -> Int { change - change.clamp(-@grow, @shrink) }

// `slack` is what `slack_after` returns.
pub spec fn is_slack_after(log: Log, at: Size, slack: [Slack]) -> Bool {
  at < log.slots.size
    and slack.size == log.slots.size + 1
    and (every other in 0..=at + 1 { slack[other].shrink == 0 and slack[other].grow == 0 })
    and every later in at + 1..log.slots.size {
      adds_slack(slack[later], log.slots[later], slack[later + 1])
    }
}

spec fn adds_slack(before: Slack, slot: Slot, after: Slack) -> Bool {
  if slot.content is :break(pause) and pause.timing is :fill(shortest, longest) {
    after.shrink == before.shrink + slot.length - shortest
      and after.grow == before.grow + longest - slot.length
  } else {
    after.shrink == before.shrink and after.grow == before.grow
  }
}

// For each slot, and then for the log's end, returns the slack of the fills between slot `at` and
// there. Fills in a row take up as much as a single one with all their slack would, so this says
// how far any song would move any slot.
pub fn slack_after(log: Log, at: Size) -> List<Slack> {
  require at < log.slots.size
  claim is_slack_after(log, at, result)

  var slack = List.filled(at + 2, Slack {})
  for later in at + 1..log.slots.size {
    own = slack_of(log.slots[later])
    slack.push(Slack {
      shrink: slack[later].shrink + own.shrink,
      grow: slack[later].grow + own.grow,
    })
  }

  slack
}

// The fills' total slack gives the same shift as taking them one at a time does.
pub proof fn slack_gives_shift(log: Log, at: Size, slack: [Slack], change: Int, other: Size) {
  require is_slack_after(log, at, slack), at < other <= log.slots.size
  claim shift_of(log, at, change, other)
    == change - min(max(change, -slack[other].grow), slack[other].shrink)

  if other > at + 1 { slack_gives_shift(log, at, slack, change, other - 1) }
}

// A later slot has at least as much slack before it.
pub proof fn slack_adds_up(log: Log, at: Size, slack: [Slack], earlier: Size, later: Size) {
  require is_slack_after(log, at, slack), earlier <= later <= log.slots.size
  claim slack[earlier].shrink <= slack[later].shrink and slack[earlier].grow <= slack[later].grow

  if earlier < later { slack_adds_up(log, at, slack, earlier, later - 1) }
}

// After a swap too, none of the slots ends before an earlier one does.
pub proof fn ends_in_order(log: Log, at: Size, change: Int, earlier: Size, later: Size) {
  require at < log.slots.size, earlier <= later < log.slots.size, log.slots[at].length + change > 0
  claim log.slots[earlier].start
      + log.slots[earlier].length
      + shift_of(log, at, change, earlier + 1)
    <= log.slots[later].start + log.slots[later].length + shift_of(log, at, change, later + 1)

  if earlier < later { ends_in_order(log, at, change, earlier, later - 1) }
}
