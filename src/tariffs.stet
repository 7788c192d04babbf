// Each employee's tariffs, which a clerk enters.
import calls { Seen }
import server/backend { Staff, Tx }
import ../share/oslo { Day }
import ../share/tariff { DatedTariff, Tariff }
import ./access
import ./account
import ./homes { tariffs_of }
import ./state { State, database }

// Two employees can have the same name, but not the same address.
pub data Home {
  key id: Text,
  name: Text,
  email: Text,
  tariffs: List<DatedTariff>,
  may_change: Bool,
}

// Everyone who has an account, whether or not they have a tariff.
export query list(staff: Staff) -> List<Home> {
  db = database.state()
  database.members().list().items.map(member => Home {
    id: member.id,
    name: account.name_of(db, member.id),
    email: member.name,
    tariffs: tariffs_of(db, member.id),
    may_change: access.clerk(staff).may_change_home(member.id),
  })
}

// This replaces any that has the same first day. `seen` is the employee's list as the clerk saw it.
// allow(mass-assignment): a clerk enters every field of a tariff.
export mutation enter(
  _: Staff,
  edit db: State,
  edit tx: Tx,
  employee_id: Text,
  seen: Seen<List<DatedTariff>>,
  first_day: Day,
  tariff: Tariff,
) {
  access.writer(tx).check_may_change_home(employee_id, "tariff")
  if not db.names.has(employee_id) { fail calls.not_found("That person has been removed.") }
  seen.check_unchanged(tariffs_of(db, employee_id))
  db.tariffs.put((employee_id, first_day), tariff)
}

// allow(mass-assignment): `seen` is only compared, and never saved.
export mutation remove(
  _: Staff,
  edit db: State,
  edit tx: Tx,
  employee_id: Text,
  seen: Seen<List<DatedTariff>>,
  first_day: Day,
) {
  access.writer(tx).check_may_change_home(employee_id, "tariff")
  seen.check_unchanged(tariffs_of(db, employee_id))
  db.tariffs.remove((employee_id, first_day))
}
