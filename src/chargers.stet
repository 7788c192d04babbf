// Each employee's chargers, which a clerk enters.
import calls { Seen }
import server/backend { Staff, Tx }
import ../share/oslo { Day }
import ../share/units { Charger, DatedCharger }
import ./access
import ./account
import ./homes { chargers_of }
import ./state { State, database }

// Two employees can have the same name, but not the same address.
pub data Employee {
  key id: Text,
  name: Text,
  email: Text,
  chargers: List<DatedCharger>,
  may_change: Bool,
}

// Everyone who has an account, whether or not they have a charger.
export query list(staff: Staff) -> List<Employee> {
  db = database.state()
  database.members().list().items.map(member => Employee {
    id: member.id,
    name: account.name_of(db, member.id),
    email: member.name,
    chargers: chargers_of(db, member.id),
    may_change: access.clerk(staff).may_change_home(member.id),
  })
}

// This replaces any that has the same first day. `seen` is the employee's list as the clerk saw it.
// allow(mass-assignment): a clerk enters every field of a charger.
export mutation enter(
  _: Staff,
  edit db: State,
  edit tx: Tx,
  employee_id: Text,
  seen: Seen<List<DatedCharger>>,
  first_day: Day,
  charger: Charger,
) {
  access.writer(tx).check_may_change_home(employee_id, "charger")
  if not db.names.has(employee_id) { fail calls.not_found("That person has been removed.") }
  seen.check_unchanged(chargers_of(db, employee_id))
  db.chargers.put((employee_id, first_day), charger)
}

// allow(mass-assignment): `seen` is only compared, and never saved.
export mutation remove(
  _: Staff,
  edit db: State,
  edit tx: Tx,
  employee_id: Text,
  seen: Seen<List<DatedCharger>>,
  first_day: Day,
) {
  access.writer(tx).check_may_change_home(employee_id, "charger")
  seen.check_unchanged(chargers_of(db, employee_id))
  db.chargers.remove((employee_id, first_day))
}
