// What the server saves, and the rules that it follows. Rows are held in memory, and each change is
// synced to a log on disk before the reply is sent.
import time { Date }
import server/members
import server/private_rows { Private }
import server/saved_state
import server/store
import ../share/tariff { Tariff }
import ../share/units { Charger, ClaimNumber, Price }
import ./access
import ./claim_numbers
import ./claim_rules { all_changes, no_minute_is_claimed_twice }
import ./roles
import ./roles { Role }
import ./saved_claim { Claim }

// A form shows the message that follows each `where`.
pub type UserName = Text
  where not it.is_blank() and it.char_count() <= 100, "Enter a name of up to 100 characters."

// Any query can read an index's keys, so none of them says when a car was plugged in.
pub data ClaimIndexes {
  owner: store.Index<Text>,
  stage: store.Index<Text>,
  returned_to: store.Index<Text>,
  given_up_by: store.Index<Text>,
  accepted_at: store.Index<Moment>,
  owner_and_year: store.Index<(Text, Int)>,
}

pub ClaimIndexes is store.Indexes<Text, Private<Claim>> {
  fn add_keys(edit self, _id: Text, stored: Private<Claim>) {
    claim every id: Text {
      @owner.has(id) == ((old @owner).has(id) or stored.owner == id)
    }

    claim @stage.has("waiting") == ((old @stage).has("waiting") or access.is_waiting(stored))

    claim every id: Text {
      stored.owner == id or @returned_to.has(id) == (old @returned_to).has(id)
    }

    claim every id: Text {
      @given_up_by.has(id)
        == ((old @given_up_by).has(id) or (stored.owner == id and access.is_given_up(stored)))
    }

    claim every at: Moment {
      @accepted_at.has(at) == ((old @accepted_at).has(at) or access.accepted_at(stored) == at)
    }

    claim every key: (Text, Int) {
      @owner_and_year.has(key)
        == ((old @owner_and_year).has(key)
          or (key.0 == stored.owner and access.year_of(stored) == key.1))
    }

    saved = stored.read_for_index(@stage)
    (status, year, is_given_up) = (saved.status, saved.year(), saved.is_given_up())
    @owner.add(stored.owner)
    @stage.add(status.stage().name)
    if status is :returned { @returned_to.add(stored.owner) }
    if is_given_up { @given_up_by.add(stored.owner) }
    if status is :accepted(acceptance) { @accepted_at.add(acceptance.at) }
    if year is some(it) { @owner_and_year.add((stored.owner, it)) }
  }
}

pub data NumberIndexes { number: store.Index<Int> }

pub NumberIndexes is store.Indexes<(Text, Text), ClaimNumber> {
  fn add_keys(edit self, _key: (Text, Text), number: ClaimNumber) { @number.add_unique(number) }
}

// `changed_by` is the id of whoever last entered a different price for the hour.
pub data SavedPrice { price: Price, changed_by: Text? }

pub SavedPrice is store.Row {
  version = 2

  // A price that was saved before that was kept counts as nobody's.
  fn upgrade(take old: Price) -> SavedPrice { SavedPrice { price: old, changed_by: none } }
}

pub type State {
  // By user id. Show these to others, and not email addresses.
  pub names: store.Table<Text, UserName> = store.Table(),
  pub chargers: store.Table<(Text, Date), Charger> = store.Table(),  // by employee and first day
  pub tariffs: store.Table<(Text, Date), Tariff> = store.Table(),    // by employee and first day
  // by the area's name and the hour
  pub prices: store.Table<(Text, Int), SavedPrice> = store.Table(),
  pub claims: store.Table<Text, Private<Claim>, store.InMemory, ClaimIndexes> = store.Table(),
  // By employee and claim id. They're kept beside the claims, so that one which was closed before
  // there were numbers can get one without changing.
  pub numbers: store.Table<(Text, Text), ClaimNumber, store.InMemory, NumberIndexes> =
    store.Table(),
  pub series: store.Table<Text, Int> = store.Table(),  // by user id, as claim_numbers.stet explains
}

pub State is store.Tables { chargers as store.key_version(2, by: with_first_day) }

// A charger that was saved before they had dates applies from the first day that can be entered.
fn with_first_day(employee_id: Text) -> (Text, Date)? {
  (employee_id, Date { year: 2000, month: 1, day: 1 })
}

pub const database = saved_state.Database<State>.new()

// Users sign in with an email address that they've shown is theirs. Their session is in a cookie.
pub const store_options: saved_state.Options = saved_state.Options {
  members: members.Options {
    token_transport: :cookie,
    names: :confirmed_emails,
    // So that an admin who leaves can be removed by another. Any admin can then demote or disable
    // the rest, so say that in your README.
    top_role: Role.admin.rank(),
  },
}

pub State is saved_state.Stored {
  keeps_members = true
  keeps_jobs = true
  staff_role = Role.clerk.rank()  // The lowest rank for an export that takes `Staff`.

  // This runs after every change, whichever mutation made it. If a rule is broken, nothing is
  // saved.
  fn rules(before: State, after: State, edit tx: saved_state.Tx) {
    State { names, chargers, tariffs, prices, claims: _, numbers, series } = after
    is_clerk = roles.is_clerk(tx.role)

    // Every account has a name, so this also stops a clerk from adding one.
    admins_set_names = names.all_changes(before.names, (id, _, name) => {
      id == tx.user_id or tx.role >= Role.admin.rank() or (is_clerk and name is none)
    })

    tx.guard_rule("only an admin can set someone else's name", admins_set_names)

    clerks_set_chargers =
      chargers.all_changes(before.chargers, (key, _, _) => is_clerk and key.0 != tx.user_id)
    kept_clerks_set_chargers =
      tx.keeps_rule("only a clerk can enter a charger, and never their own", clerks_set_chargers)
    proved require kept_clerks_set_chargers

    clerks_set_tariffs =
      tariffs.all_changes(before.tariffs, (key, _, _) => is_clerk and key.0 != tx.user_id)
    kept_clerks_set_tariffs =
      tx.keeps_rule("only a clerk can enter a tariff, and never their own", clerks_set_tariffs)
    proved require kept_clerks_set_tariffs

    clerks_set_prices = prices.all_changes(before.prices, (_, _, _) => is_clerk)
    kept_clerks_set_prices = tx.keeps_rule("only a clerk can enter a price", clerks_set_prices)
    proved require kept_clerks_set_prices

    true_author = prices.all_changes(before.prices, (_, was, now) => {
      now is not some(row) or (row.changed_by == tx.user_id and was?.price != row.price)
    })

    kept_true_author = tx.keeps_rule("a price is kept with whoever last changed it", true_author)
    proved require kept_true_author

    numbers_stay = numbers.all_old_rows(before.numbers, _ => false)
    kept_numbers_stay = tx.keeps_rule("a claim's number never changes", numbers_stay)
    proved require kept_numbers_stay

    series_stay = series.all_old_rows(before.series, _ => false)
    kept_series_stay = tx.keeps_rule("an account's series never changes", series_stay)
    proved require kept_series_stay

    guard_claims(before, after, edit tx)
  }
}

// Each of these is proved of every mutation. Each that has a name is also tested on every change.
fn guard_claims(before: State, after: State, edit tx: saved_state.Tx) {
  (writer, now) = (access.writer(tx), tx.now)

  right_person = all_changes(before, after, writer, it => it.is_by_right_person(writer))
  kept_right_person =
    tx.keeps_rule("an employee makes a claim, and a different clerk decides on it", right_person)
  proved require kept_right_person

  stays_closed = all_changes(before, after, writer, it => it.leaves_closed_claims())
  kept_stays_closed = tx.keeps_rule("an accepted or withdrawn claim never changes", stays_closed)
  proved require kept_stays_closed

  history_grows = all_changes(before, after, writer, it => it.keeps_history())
  kept_history_grows = tx.keeps_rule("a claim's history only grows", history_grows)
  proved require kept_history_grows

  true_step = all_changes(before, after, writer, it => it.is_truly_recorded(writer, now))
  kept_true_step =
    tx.keeps_rule("each change to a claim adds one true step to its history", true_step)
  proved require kept_true_step

  true_charger = all_changes(before, after, writer, it => it.uses_entered_charger(after))
  kept_true_charger =
    tx.keeps_rule("a session has the charger that a clerk entered for its day", true_charger)
  proved require kept_true_charger

  has_ended = all_changes(before, after, writer, it => it.has_ended(now))
  kept_has_ended = tx.keeps_rule("nobody claims for a session that hasn't ended", has_ended)
  proved require kept_has_ended

  only_once = all_changes(before, after, writer, it => it.claims_no_minute_twice(after, writer))
  kept_only_once = tx.keeps_rule("nobody claims for the same minute twice", only_once)
  proved require kept_only_once
  if not tx.skips_proof {
    proved require if no_minute_is_claimed_twice(before) { no_minute_is_claimed_twice(after) }
  }

  within_limit = all_changes(before, after, writer, it => it.is_within_yearly_limit(after, now))
  kept_within_limit = tx.keeps_rule("an employee's claims in a year are limited", within_limit)
  proved require kept_within_limit

  true_range = all_changes(before, after, writer, it => it.is_accepted_on_true_range(after, now))
  kept_true_range =
    tx.keeps_rule("a claim is accepted on the range that its hours' prices give", true_range)
  proved require kept_true_range

  fits = all_changes(before, after, writer, it => it.is_accepted_only_if_it_fits(after))
  kept_fits = tx.keeps_rule("an accepted claim's energy fits its day's charger", fits)
  proved require kept_fits

  alone =
    all_changes(before, after, writer, it => it.is_accepted_alone_if_on_own_prices(before, after))
  kept_alone = tx.keeps_rule("a claim on its employee's own prices is accepted alone", alone)
  proved require kept_alone
  if not tx.skips_proof {
    proved require claim_rules.accepts_only_routine_together(before, after)
  }

  has_reason = all_changes(before, after, writer, it => it.has_needed_reason(after))
  kept_has_reason = tx.keeps_rule("a return, or an unusual acceptance, has a reason", has_reason)
  proved require kept_has_reason

  has_number = all_changes(before, after, writer, it => it.has_highest_number(before, after))
  tx.guard_rule("a new claim has a higher number than its employee's earlier ones", has_number)
  if not tx.skips_proof {
    spec were_valid = claim_numbers.are_valid(before.series, before.numbers)
    proved require if were_valid { has_number }
    proved require if were_valid { claim_numbers.are_valid(after.series, after.numbers) }
  }
}
