// The rules that every change to the saved data has to pass. `guard_rule` checks one as the server
// runs. So does `keeps_rule`, and the line after that has it proved of every mutation too.
import server/saved_state { Tx }
import ./access
import ./claim_numbers
import ./claim_rules { all_changes, no_minute_is_claimed_twice }
import ./roles { Role }
import ./state { State }

pub fn guard_all(before: State, after: State, edit tx: Tx) {
  State { names, chargers, tariffs, prices, claims: _, numbers, series } = after
  is_clerk = roles.is_clerk(tx.role)

  // Every account has a name, so this also stops a clerk from adding one.
  admins_set_names = names.all_changes(before.names, (id, _, name) => {
    id == tx.user_id or tx.role >= Role.admin.rank() or (is_clerk and name is none)
  })

  tx.guard_rule("only an admin can set someone else's name", admins_set_names)

  clerks_set_chargers =
    chargers.all_changes(before.chargers, (key, _, _) => is_clerk and key.0 != tx.user_id)
  kept_clerks_set_chargers =
    tx.keeps_rule("only a clerk can enter a charger, and never their own", clerks_set_chargers)
  proved require kept_clerks_set_chargers

  clerks_set_tariffs =
    tariffs.all_changes(before.tariffs, (key, _, _) => is_clerk and key.0 != tx.user_id)
  kept_clerks_set_tariffs =
    tx.keeps_rule("only a clerk can enter a tariff, and never their own", clerks_set_tariffs)
  proved require kept_clerks_set_tariffs

  clerks_set_prices = prices.all_changes(before.prices, (_, _, _) => is_clerk)
  kept_clerks_set_prices = tx.keeps_rule("only a clerk can enter a price", clerks_set_prices)
  proved require kept_clerks_set_prices

  true_author = prices.all_changes(before.prices, (_, was, now) => {
    now is not some(row) or (row.changed_by == tx.user_id and was?.price != row.price)
  })

  kept_true_author = tx.keeps_rule("a price is kept with whoever last changed it", true_author)
  proved require kept_true_author

  numbers_stay = numbers.all_old_rows(before.numbers, _ => false)
  kept_numbers_stay = tx.keeps_rule("a claim's number never changes", numbers_stay)
  proved require kept_numbers_stay

  series_stay = series.all_old_rows(before.series, _ => false)
  kept_series_stay = tx.keeps_rule("an account's series never changes", series_stay)
  proved require kept_series_stay

  guard_claims(before, after, edit tx)
}

// claim_rules.stet spells these out.
fn guard_claims(before: State, after: State, edit tx: Tx) {
  (writer, now) = (access.writer(tx), tx.now)

  right_person = all_changes(before, after, writer, it => it.is_by_right_person(writer))
  kept_right_person =
    tx.keeps_rule("an employee makes a claim, and a different clerk decides on it", right_person)
  proved require kept_right_person

  stays_closed = all_changes(before, after, writer, it => it.leaves_closed_claims())
  kept_stays_closed = tx.keeps_rule("an accepted or withdrawn claim never changes", stays_closed)
  proved require kept_stays_closed

  history_grows = all_changes(before, after, writer, it => it.keeps_history())
  kept_history_grows = tx.keeps_rule("a claim's history only grows", history_grows)
  proved require kept_history_grows

  true_step = all_changes(before, after, writer, it => it.is_truly_recorded(writer, now))
  kept_true_step =
    tx.keeps_rule("each change to a claim adds one true step to its history", true_step)
  proved require kept_true_step

  true_charger = all_changes(before, after, writer, it => it.uses_entered_charger(after))
  kept_true_charger =
    tx.keeps_rule("a session has the charger that a clerk entered for its day", true_charger)
  proved require kept_true_charger

  has_ended = all_changes(before, after, writer, it => it.has_ended(now))
  kept_has_ended = tx.keeps_rule("nobody claims for a session that hasn't ended", has_ended)
  proved require kept_has_ended

  only_once = all_changes(before, after, writer, it => it.claims_no_minute_twice(after, writer))
  kept_only_once = tx.keeps_rule("nobody claims for the same minute twice", only_once)
  proved require kept_only_once

  within_limit = all_changes(before, after, writer, it => it.is_within_yearly_limit(after, now))
  kept_within_limit = tx.keeps_rule("an employee's claims in a year are limited", within_limit)
  proved require kept_within_limit

  true_range = all_changes(before, after, writer, it => it.is_accepted_on_true_range(after, now))
  kept_true_range =
    tx.keeps_rule("a claim is accepted on the range that its hours' prices give", true_range)
  proved require kept_true_range

  fits = all_changes(before, after, writer, it => it.is_accepted_only_if_it_fits(after))
  kept_fits = tx.keeps_rule("an accepted claim's energy fits its day's charger", fits)
  proved require kept_fits

  alone =
    all_changes(before, after, writer, it => it.is_accepted_alone_if_on_own_prices(before, after))
  kept_alone = tx.keeps_rule("a claim on its employee's own prices is accepted alone", alone)
  proved require kept_alone

  has_reason = all_changes(before, after, writer, it => it.has_needed_reason(after))
  kept_has_reason = tx.keeps_rule("a return, or an unusual acceptance, has a reason", has_reason)
  proved require kept_has_reason

  has_number = all_changes(before, after, writer, it => it.has_highest_number(before, after))
  tx.guard_rule("a new claim has a higher number than its employee's earlier ones", has_number)

  // What follows is only proved. A test that breaks a rule on purpose sets `skips_proof`, and
  // nothing else can, since package.stet forbids it.
  if tx.skips_proof { return }

  proved require if no_minute_is_claimed_twice(before) { no_minute_is_claimed_twice(after) }
  proved require claim_rules.accepts_only_routine_together(before, after)

  spec were_valid = claim_numbers.are_valid(before.series, before.numbers)
  proved require if were_valid { has_number }
  proved require if were_valid { claim_numbers.are_valid(after.series, after.numbers) }
}
