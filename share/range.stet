// The least and the most that a session can have cost, and how a claim compares.
import json { Json }
import ./units { Kroner }

pub data Range { lowest: Kroner, highest: Kroner }

pub Range is Json

pub table Standing | label: Str     | tone: Literal {
  above            | "Above range"  | "danger"
  below            | "Below range"  | "primary"
  unpriced         | "Needs prices" | "warning"
  within           | "Within range" | "success"
}

// A session has no range until each of its hours has a price.
pub fn standing_of(cost: Kroner, range: Range?) -> Standing {
  claim (result == :unpriced) == (range is none)
  claim (result == :within) == (range is some(it) and it.lowest <= cost <= it.highest)
  claim (result == :above) == (range is some(it) and cost > it.highest)

  Range { lowest, highest } = range else return :unpriced
  if cost > highest { :above } else if cost < lowest { :below } else { :within }
}

test "both ends of a range are within it" {
  range = Range { lowest: 3.20, highest: 6.50 }
  costs: List<Kroner> = [3.19, 3.20, 6.50, 6.51]
  expect costs.map(cost => standing_of(cost, range)) == [:below, :within, :within, :above]
}
