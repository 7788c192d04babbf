// A claim as a list shows it, which is also what a clerk decides on.
import fields
import time { Date }
import ./mark { Mark }
import ./range { Range, Standing }
import ./stage { Stage }
import ./units { ClaimNumber, Kroner, Kwh }

// `start` and `end` are minutes, as in oslo.stet.
pub data ClaimRow {
  key id: Text,
  number: ClaimNumber,
  employee_id: Text,
  employee: Text,
  plugged_in: Moment,  // A table would align `start` as a number, so it sorts by this.
  start: Int,
  end: Int,
  energy: Kwh,
  cost: Kroner,
  range: Range?,
  standing: Standing?,  // This and `range` are none if the viewer may not see the prices.
  stage: Stage,
  accepted_on: Date?,
  revision: Int,
  marks: List<Mark>,  // Just those that the viewer may see.
}

pub ClaimRow is fields.Fields

// The page sends this with a decision, and any change to it stops that.
pub fn ClaimRow.for_deciding(self) -> ClaimRow {
  ClaimRow { ..self, marks: @marks.filter(mark => mark.stops_a_decision()) }
}
