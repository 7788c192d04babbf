fn slots_of(rows: [(Size, Int)]) -> List<Slot> { rows.map(((room, price)) => Slot { room, price }) }

test "the cheapest or dearest slots fill first, and the last one only in part" {
  slots = slots_of([(30, 90), (60, 20), (60, 50), (15, 70)])
  expect cheapest(slots, 100) == [0, 60, 40, 0] and cost_of(slots, [0, 60, 40, 0]) == 3200
  expect dearest(slots, 100) == [30, 0, 55, 15] and cost_of(slots, [30, 0, 55, 15]) == 6500
}

test "ties go to the earliest slot, and a price below zero is the cheapest of all" {
  slots = slots_of([(10, 5), (10, -3), (10, 5)])
  expect cheapest(slots, 15) == [5, 10, 0]
  expect dearest(slots, 15) == [10, 0, 5]
}

test "there's only one way to fill everything, or nothing" {
  slots = slots_of([(10, 5), (0, 1), (20, 3)])
  expect cheapest(slots, 30) == [10, 0, 20] and dearest(slots, 30) == [10, 0, 20]
  expect cheapest(slots, 0) == [0, 0, 0] and cheapest([], 0).is_empty()
}

type SmallRoom = Int where 0 <= it <= 20

// The model lists the price of every single unit of room, and buys from one end of that list.
test "the costs match buying one unit at a time" (rows: List<(SmallRoom, i8)>, wanted: u8) {
  slots = rows.map(((room, price)) => Slot { room, price })
  units = slots.flat_map(slot => List.filled(slot.room, slot.price)).sorted()
  energy = min(Int(wanted), units.size)
  expect cost_of(slots, cheapest(slots, energy)) == units[..energy].sum()
  expect cost_of(slots, dearest(slots, energy)) == units[units.size - energy..].sum()
}
