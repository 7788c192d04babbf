// What the server saves. Rows are held in memory, and each change is synced to a log on disk before
// the reply is sent.
import time { Date }
import server/members
import server/private_rows { Private }
import server/saved_state
import server/store
import ../share/tariff { Tariff }
import ../share/units { Charger, ClaimNumber, Price }
import ./access
import ./roles { Role }
import ./saved_claim { Claim }
import ./state_rules

// A form shows the message that follows each `where`.
pub type UserName = Text
  where not it.is_blank() and it.char_count() <= 100, "Enter a name of up to 100 characters."

// Any query can read an index's keys, so none of them says when a car was plugged in.
pub data ClaimIndexes {
  owner: store.Index<Text>,
  stage: store.Index<Text>,
  returned_to: store.Index<Text>,
  withdrawn_after_return: store.Index<Text>,
  accepted_at: store.Index<Moment>,
  owner_and_year: store.Index<(Text, Int)>,
}

pub ClaimIndexes is store.Indexes<Text, Private<Claim>> {
  fn add_keys(edit self, _id: Text, stored: Private<Claim>) {
    claim every id: Text {
      @owner.has(id) == ((old @owner).has(id) or stored.owner == id)
    }

    claim @stage.has("waiting") == ((old @stage).has("waiting") or access.is_waiting(stored))

    claim every id: Text {
      stored.owner == id or @returned_to.has(id) == (old @returned_to).has(id)
    }

    claim every id: Text {
      @withdrawn_after_return.has(id)
        == ((old @withdrawn_after_return).has(id)
          or (stored.owner == id and access.is_withdrawn_after_return(stored)))
    }

    claim every at: Moment {
      @accepted_at.has(at) == ((old @accepted_at).has(at) or access.accepted_at(stored) == at)
    }

    claim every key: (Text, Int) {
      @owner_and_year.has(key)
        == ((old @owner_and_year).has(key)
          or (key.0 == stored.owner and access.year_of(stored) == key.1))
    }

    saved = stored.read_for_index(@stage)
    (status, year) = (saved.status, saved.year())
    @owner.add(stored.owner)
    @stage.add(status.stage().name)
    if status is :returned { @returned_to.add(stored.owner) }
    if saved.is_withdrawn_after_return() { @withdrawn_after_return.add(stored.owner) }
    if status is :accepted(acceptance) { @accepted_at.add(acceptance.at) }
    if year is some(it) { @owner_and_year.add((stored.owner, it)) }
  }
}

pub data NumberIndexes { number: store.Index<Int> }

pub NumberIndexes is store.Indexes<(Text, Text), ClaimNumber> {
  fn add_keys(edit self, _key: (Text, Text), number: ClaimNumber) { @number.add_unique(number) }
}

// `changed_by` is the id of whoever last entered a different price for the hour.
pub data SavedPrice { price: Price, changed_by: Text? }

pub SavedPrice is store.Row {
  version = 2

  // A price that was saved before that was kept counts as nobody's.
  fn upgrade(take old: Price) -> SavedPrice { SavedPrice { price: old, changed_by: none } }
}

pub type State {
  // By user id. Show these to others, and not email addresses.
  pub names: store.Table<Text, UserName> = store.Table(),
  pub chargers: store.Table<(Text, Date), Charger> = store.Table(),  // by employee and first day
  pub tariffs: store.Table<(Text, Date), Tariff> = store.Table(),    // by employee and first day
  // by the area's name and the hour
  pub prices: store.Table<(Text, Int), SavedPrice> = store.Table(),
  pub claims: store.Table<Text, Private<Claim>, store.InMemory, ClaimIndexes> = store.Table(),
  // By employee and claim id. They're kept beside the claims, so that one which was closed before
  // there were numbers can get one without changing.
  pub numbers: store.Table<(Text, Text), ClaimNumber, store.InMemory, NumberIndexes> =
    store.Table(),
  pub series: store.Table<Text, Int> = store.Table(),  // by user id, as claim_numbers.stet explains
}

pub State is store.Tables { chargers as store.key_version(2, by: with_first_day) }

// A charger that was saved before they had dates applies from the first day that can be entered.
fn with_first_day(employee_id: Text) -> (Text, Date)? {
  (employee_id, Date { year: 2000, month: 1, day: 1 })
}

pub const database = saved_state.Database<State>.new()

// Users sign in with an email address that they've shown is theirs. Their session is in a cookie.
pub const store_options: saved_state.Options = saved_state.Options {
  members: members.Options {
    token_transport: :cookie,
    names: :confirmed_emails,
    // So that an admin who leaves can be removed by another. Any admin can then demote or disable
    // the rest, so say that in your README.
    top_role: Role.admin.rank(),
  },
}

pub State is saved_state.Stored {
  keeps_members = true
  keeps_jobs = true
  staff_role = Role.clerk.rank()  // The lowest rank for an export that takes `Staff`.

  // This runs after every change, whichever mutation made it. If a rule is broken, nothing is
  // saved.
  fn rules(before: State, after: State, edit tx: saved_state.Tx) {
    state_rules.guard_all(before, after, edit tx)

    // Without such a line of its own, this wouldn't pass the rules on to each mutation's proof.
    proved require true
  }
}
