// What the server saves, and the rules that it follows. Rows are held in memory, and each change is
// synced to a log on disk before the reply is sent.
import server/members
import server/saved_state
import server/store
import ../share/units { Area, Charger, Price }
import ./roles
import ./roles { Role }

// A form shows the message that follows each `where`.
pub type UserName = Text
  where not it.is_blank() and it.char_count() <= 100, "Enter a name of up to 100 characters."

pub type State {
  // By user id. Show these to others, and not email addresses.
  pub names: store.Table<Text, UserName> = store.Table(),
  pub chargers: store.Table<Text, Charger> = store.Table(),     // by the employee's id
  pub prices: store.Table<(Text, Int), Price> = store.Table(),  // by the area's name and the hour
}

pub State is store.Tables

pub fn State.price(self, area: Area, hour: Int) -> Price? { @prices.get((area.name, hour)) }

pub const database = saved_state.Database<State>.new()

// Users sign in with an email address that they've shown is theirs. Their session is in a cookie.
pub const store_options: saved_state.Options = saved_state.Options {
  members: members.Options {
    token_transport: :cookie,
    names: :confirmed_emails,
    // So that an admin who leaves can be removed by another. Any admin can then demote or disable
    // the rest, so say that in your README.
    top_role: Role.admin.rank(),
  },
}

pub State is saved_state.Stored {
  keeps_members = true
  keeps_jobs = true
  staff_role = Role.clerk.rank()  // The lowest rank for an export that takes `Staff`.

  // This runs after every change, whichever mutation made it. If a rule is broken, nothing is
  // saved.
  fn rules(before: State, after: State, edit tx: saved_state.Tx) {
    State { names, chargers, prices } = after
    is_clerk = roles.is_clerk(tx.role)

    only_own_name = names.all_changes(before.names, (id, _, _) => id == tx.user_id)
    tx.guard_rule("only a clerk can set someone else's name", only_own_name or is_clerk)

    clerks_set_chargers = chargers.all_changes(before.chargers, (_, _, _) => is_clerk)
    tx.guard_rule("only a clerk can enter a charger", clerks_set_chargers)

    clerks_set_prices = prices.all_changes(before.prices, (_, _, _) => is_clerk)
    tx.guard_rule("only a clerk can enter a price", clerks_set_prices)
  }
}
