// The cheapest and dearest ways to spread an amount of energy over some hours. A *plan* says how
// much goes into each slot. This file knows nothing of units, so everything is a whole number.

// `room` is the most energy that the slot can take, and `price` is for each unit of it.
pub data Slot { room: Size, price: Int }

pub spec fn is_plan(slots: [Slot], energy: Int, plan: [Int]) -> Bool {
  plan.size == slots.size
    and plan.sum() == energy
    and every i, slot in slots { 0 <= plan[i] <= slot.room }
}

pub spec fn cost(slots: [Slot], plan: [Int]) -> Int {
  require plan.size == slots.size

  if slots.is_empty() { return 0 }
  last = slots.size - 1
  cost(slots[..last], plan[..last]) + plan[last] * slots[last].price
}

pub fn cost_of(slots: [Slot], plan: [Int]) -> Int {
  require plan.size == slots.size
  claim result == cost(slots, plan)

  var total = 0
  for i, slot in slots {
    invariant total == cost(slots[..i], plan[..i])

    total += plan[i] * slot.price
  }

  total
}

// Fills the cheapest slots first. Of those that have the same price, the earliest goes first.
pub fn cheapest(slots: [Slot], energy: Int) -> List<Int> {
  require 0 <= energy <= slots.sum(slot => slot.room)
  claim is_plan(slots, energy, result)
  claim every other: List<Int> {
    if is_plan(slots, energy, other) { cost(slots, result) <= cost(slots, other) }
  }

  limit = last_price_needed(slots, energy)
  in_cheaper_slots = slots.sum(slot => if slot.price < limit { slot.room } else { 0 })
  plan = fill_up_to(slots, limit, energy - in_cheaper_slots)
  prove every other: List<Int> {
    if is_plan(slots, energy, other) { cost(slots, plan) <= cost(slots, other) }
  } by {
    if is_plan(slots, energy, other) { moving_saves_nothing(slots, limit, plan, other) }
  }

  plan
}

// Fills the dearest slots first, which are the cheapest once each price has changed its sign.
pub fn dearest(slots: [Slot], energy: Int) -> List<Int> {
  require 0 <= energy <= slots.sum(slot => slot.room)
  claim is_plan(slots, energy, result)
  claim every other: List<Int> {
    if is_plan(slots, energy, other) { cost(slots, result) >= cost(slots, other) }
  }

  cheapest(slots.map(slot => Slot { room: slot.room, price: -slot.price }), energy)
}

spec fn room_below(slots: [Slot], limit: Int) -> Int {
  slots.sum(slot => if slot.price < limit { slot.room } else { 0 })
}

spec fn room_at(slots: [Slot], limit: Int) -> Int {
  slots.sum(slot => if slot.price == limit { slot.room } else { 0 })
}

// Returns the price of the slot in which the energy runs out.
fn last_price_needed(slots: [Slot], energy: Int) -> Int {
  require 0 <= energy <= slots.sum(slot => slot.room)
  claim 0 <= energy - room_below(slots, result) <= room_at(slots, result)

  by_price = slots.sorted_by(slot => slot.price)
  var filled = 0
  for i, slot in by_price {
    invariant filled == by_price[..i].sum(it => it.room) and (i == 0 or filled < energy)

    filled += slot.room
    if filled >= energy {
      proof sorted_rooms(by_price, i)
      return slot.price
    }
  }

  0  // There are no slots, so any price will do.
}

// Fills each slot that's cheaper than `limit`, and puts `rest` in those that cost just that.
fn fill_up_to(slots: [Slot], limit: Int, rest: Int) -> List<Int> {
  proved require 0 <= rest <= room_at(slots, limit)
  claim is_plan(slots, room_below(slots, limit) + rest, result)
  claim is_filled_up_to(slots, limit, result)

  var plan = List<Int>(), left = rest
  for i, slot in slots {
    invariant left == max(0, rest - room_at(slots[..i], limit))
    invariant is_plan(slots[..i], room_below(slots[..i], limit) + rest - left, plan)
    invariant is_filled_up_to(slots[..i], limit, plan)

    if slot.price == limit {
      amount = min(left, slot.room)
      plan.push(amount)
      left -= amount
    } else {
      plan.push(if slot.price < limit { slot.room } else { 0 })
    }
  }

  plan
}

spec fn is_filled_up_to(slots: [Slot], limit: Int, plan: [Int]) -> Bool {
  plan.size == slots.size and every i, slot in slots {
    (slot.price >= limit or plan[i] == slot.room) and (slot.price <= limit or plan[i] == 0)
  }
}

// Any other plan has less in the slots that are cheaper than `limit`, and more in those that are
// dearer. Measured from `limit`, each of those differences can only add to the cost.
proof fn moving_saves_nothing(slots: [Slot], limit: Int, plan: [Int], other: [Int]) {
  require is_filled_up_to(slots, limit, plan), is_plan(slots, other.sum(), other)
  claim cost(slots, plan) - limit * plan.sum() <= cost(slots, other) - limit * other.sum()

  if not slots.is_empty() {
    last = slots.size - 1
    moving_saves_nothing(slots[..last], limit, plan[..last], other[..last])
    prove (other[last] - plan[last]) * (slots[last].price - limit) >= 0
  }
}

pub proof fn cost_at_one_price(slots: [Slot], plan: [Int], price: Int) {
  require plan.size == slots.size, every slot in slots { slot.price == price }
  claim cost(slots, plan) == plan.sum() * price

  if not slots.is_empty() {
    cost_at_one_price(slots[..slots.size - 1], plan[..slots.size - 1], price)
  }
}

// In order of price, all that's cheaper than a slot comes before it, and nothing dearer does.
proof fn sorted_rooms(slots: [Slot], at: Int) {
  require 0 <= at < slots.size
  require every i in 0..at { slots[i].price <= slots[at].price }
  require every i in at..slots.size { slots[i].price >= slots[at].price }
  claim room_below(slots, slots[at].price) <= slots[..at].sum(it => it.room)
  claim slots[..at + 1].sum(it => it.room)
    <= room_below(slots, slots[at].price) + room_at(slots, slots[at].price)
}
