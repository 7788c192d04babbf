// Each employee's charger, which a clerk enters.
import calls { Edit }
import fields
import server/backend { Staff, Tx }
import ../share/units { Charger }
import ./account
import ./state { State, database }

// Two employees can have the same name, but not the same address.
pub data Employee { key id: Text, name: Text, email: Text, charger: Charger? }

pub Employee is fields.Fields

// Everyone who has an account, whether or not they have a charger.
export query list(_: Staff) -> List<Employee> {
  db = database.state()
  database.members().list().items.map(member => Employee {
    id: member.id,
    name: account.name_of(db, member.id),
    email: member.name,
    charger: db.chargers.get(member.id),
  })
}

// allow(mass-assignment): a clerk enters every field of a charger.
export mutation set(
  _: Staff,
  edit db: State,
  employee_id: Text,
  change: Edit<Charger?>,
) -> Charger? {
  if not db.names.has(employee_id) { fail calls.not_found("That person has been removed.") }
  charger = change.over(db.chargers.get(employee_id))
  if charger is some(entered) {
    db.chargers.put(employee_id, entered)
  } else {
    db.chargers.remove(employee_id)
  }

  charger
}
