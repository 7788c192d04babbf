// Each employee's tariffs, which a clerk enters.
import calls { Seen }
import server/backend { Staff, Tx }
import ../share/dated { Dated }
import ../share/oslo { Day }
import ../share/tariff { Tariff }
import ./access
import ./homes { Home, dated_list }
import ./state { State, database }

export query list(staff: Staff) -> List<Home<Tariff>> {
  db = database.state()
  homes.all_homes(staff, db, db.tariffs)
}

// This replaces any that has the same first day. `seen` is the employee's list as the clerk saw it.
// allow(mass-assignment): a clerk enters every field of a tariff.
export mutation enter(
  _: Staff,
  edit db: State,
  edit tx: Tx,
  employee_id: Text,
  seen: Seen<List<Dated<Tariff>>>,
  first_day: Day,
  tariff: Tariff,
) {
  access.writer(tx).check_may_change_home(employee_id, "tariff")
  if not db.names.has(employee_id) { fail calls.not_found("That person has been removed.") }
  seen.check_unchanged(dated_list(db.tariffs, employee_id))
  db.tariffs.put((employee_id, first_day), tariff)
}

// allow(mass-assignment): `seen` is only compared, and never saved.
export mutation remove(
  _: Staff,
  edit db: State,
  edit tx: Tx,
  employee_id: Text,
  seen: Seen<List<Dated<Tariff>>>,
  first_day: Day,
) {
  access.writer(tx).check_may_change_home(employee_id, "tariff")
  seen.check_unchanged(dated_list(db.tariffs, employee_id))
  db.tariffs.remove((employee_id, first_day))
}
