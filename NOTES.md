# Notes

## Open questions
The brief is silent on these. Each says what the app does until the owner decides otherwise.

- **Should employees see the range before they hand in?** They do. It catches typing mistakes, and the prices are public anyway, but it also shows how much could be claimed without standing out.
- **May a clerk accept a claim that's outside its range?** Yes, but one that's above it needs a written reason. One that's below it costs the employer nothing, so it's only pointed out.
- **What does a price include?** Whatever the employer repays. The app adds no grid rent or VAT, and takes off no state support.
- **May a clerk enter their own charger, or prices for their own nights?** Yes, since a small office may have few clerks. Another clerk still has to accept their claims.
- **Can an acceptance be undone?** No, since payroll may have used it. A mistake has to be settled outside the app.

## Rules that must always hold
Who may see and do what:

- A visitor can only sign in. Nobody joins without an invitation.
- An employee sees the prices, their own charger and their own claims. They hand in, correct and withdraw their own claims, and nobody else's.
- An employee can't find out when a colleague was plugged in, or anything else about a colleague's claims.
- A clerk also enters prices and chargers, sees every claim, accepts or returns claims, takes out the payroll list, and invites employees.
- An admin is a clerk who also gives out roles.
- Nobody accepts or returns their own claim.

The range:

- The lowest cost comes from filling the cheapest plugged-in hours first, and the highest from filling the dearest first.
- No hour is filled beyond the charger's power, and part of an hour counts in proportion.
- No way of charging that energy in that session could cost less than the lowest, or more than the highest.

Claims:

- A session with more energy than could fit is refused.
- A session is measured against the charger that a clerk entered, and never one that the employee supplies.
- Nobody claims for the same minute twice, or for a session that hasn't ended.
- A claim isn't accepted until each of its hours has a price.
- A clerk decides on the figures that they saw. If the claim, its range or the employee's charger has changed since, they're told, and nothing is decided.
- A clerk can't alter what an employee claimed.
- An accepted claim never changes, even if a price or a charger does.
- No claim is ever erased, and nor is its history. Each change adds one step to that, which truly says who made it, when, and what the claim then was.
- Each accepted claim is on exactly one month's payroll list.

## Other rules
- All times are Norway's, to the minute. A time that the clocks skipped is refused, and for one that they showed twice, the employee says which they mean.
- An employee has one charger, of 1 to 43 kW, in one of the price areas NO1 to NO5. Each area has its own prices.
- A claim keeps the charger that it was handed in with. If a clerk changes the charger, open claims are marked, and take the new one when they're handed in again.
- Prices are in øre per kWh with two decimals, from -1 000 to 10 000. A corrected price changes the range of every claim that hasn't been accepted.
- Pasted prices have to be whole days, and never replace a different price. One with three digits after its point or comma is refused, since it may be in thousands. If any of it is refused, none is saved.
- The lowest cost is rounded down to whole øre and the highest up. Both ends are within the range.
- A session lasts up to 31 days and has up to 10 000 kWh. A claim is for 0 to 100 000 kr, even if negative prices put its range below zero.
- In a new claim, the last date follows the first by a day, until the employee chooses it themselves.
- A claim can be handed in before its prices are entered.
- A waiting or returned claim can be withdrawn, or corrected up to 20 times. A returned claim keeps its minutes, and a withdrawn one frees them.
- An employee can hand in up to 2 000 claims in a calendar year, counting those that they withdraw.
- Returning a claim needs a reason.
- A clerk can accept, at once, the claims on the current page that are within range and whose charger hasn't changed. If one of them can't be accepted, none is.
- A corrected price that leaves a claim's range as it was doesn't stop a decision. An acceptance keeps the corrected price.
- Payroll goes by the month in which a claim was accepted, and a month's list is final three hours after that month ends. Its file has semicolons and decimal commas.
- Someone who is disabled can't sign in. Their claims stay, and can still be accepted and repaid.
