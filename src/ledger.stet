// Keeps track of what each step has paid towards the CTEs, InitPlans and SubPlans that it ran.
import ./step { Micros }

// Each list has a time for every step.
pub type Ledger {
  pub readonly charged: List<Micros>,
  available: List<Micros>,  // What it had before any was charged.
  reserved: List<Micros>,   // What's being held back for a later charge.
}

pub fn Ledger.new(take available: List<Micros>) -> Ledger {
  zeros = List.filled(available.size, Micros(0))
  Ledger { charged: zeros, available, reserved: zeros }
}

// The time that a step could still have spent on a shared step.
pub fn Ledger.room(self, at: Size) -> Micros { @available[at] - @charged[at] - @reserved[at] }

// Holds back as much of each payer's time as the others have too little to cover.
pub fn Ledger.reserve(edit self, payers: [Size], time: Micros) {
  spare = payers.sum(payer => max(@available[payer], 0)) - time
  for payer in payers { @reserved[payer] = max(@available[payer] - spare, 0) }
}

pub fn Ledger.release_reserves(edit self) {
  for edit time in @reserved { time = 0 }
}

// The report doesn't say which payer did the work. The first that took long enough is charged for
// all of it. If none did, they take turns, and the last is charged for whatever is left.
pub fn Ledger.charge(edit self, payers: [Size], time: Micros) {
  require time >= 0

  claim is_charged(old @charged, @charged, payers, time)

  last = payers.last() else return
  if payers.first_where(at => @room(at) >= time) is some(payer) {
    @charged[payer] += time
    return
  }

  var left = time
  for payer in payers {
    invariant 0 <= left <= time and is_charged(old @charged, @charged, payers, time - left)

    part = min(left, max(@room(payer), 0))
    @charged[payer] += part
    left -= part
  }

  @charged[last] += left
}

// Each payer did some of the work, but the report doesn't say how much. They're charged in
// proportion to the time that they have left, and the last for any that none has.
pub fn Ledger.spread(edit self, payers: [Size], time: Micros) {
  require time >= 0

  claim is_charged(old @charged, @charged, payers, time)

  last = payers.last() else return
  var left = time, all_room = payers.sum(payer => max(@room(payer), 0))
  for payer in payers {
    invariant 0 <= left <= time and is_charged(old @charged, @charged, payers, time - left)

    room = max(@room(payer), 0)
    part = if left >= all_room { min(room, left) } else { min(left * room / all_room, left) }
    @charged[payer] += part
    left -= part
    all_room -= room
  }

  @charged[last] += left
}

// All of the time is charged, once, and to none but the payers.
spec fn is_charged(before: [Micros], after: [Micros], payers: [Size], time: Int) -> Bool {
  after.size == before.size
    and after.sum() == before.sum() + (if payers.size == 0 { 0 } else { time })
    and every at, paid in after {
      before[at] <= paid <= before[at] + time and (payers.has(at) or paid == before[at])
    }
}
