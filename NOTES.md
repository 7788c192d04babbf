# Notes

## Open questions
- Should "Returned before" also go by the minutes that a withdrawn claim had when it was returned? Today it goes by those that it had when it was withdrawn, as the ticket says. So an employee can correct a returned claim to another night, withdraw it, and claim for the first night again with no mark.

## Rules that must always hold
Who may see and do what:

- A visitor can only sign in. Nobody joins without an invitation.
- An employee sees their own chargers, tariffs and claims. They hand in, correct and withdraw their own claims, and nobody else's.
- An employee can't find out when a colleague was plugged in, or anything else about a colleague's claims.
- A claim's number doesn't depend on a colleague's claims. Looking for a colleague's number gets the same answer as one that no claim has.
- A colleague's tariff makes no difference to what an employee is sent.
- No price that's entered, changed or removed makes any difference to what an employee is sent, even in a refusal, apart from those that their own accepted claims keep. So until a claim is accepted, they see no hour's price, no range, no comparison with one, and no sign of missing prices.
- A clerk also sees and enters prices, sees and enters chargers and tariffs, sees every claim, accepts or returns claims, takes out the payroll list, disables and enables employees, and withdraws their invitations.
- An admin is a clerk who also gives out roles. Only an admin invites, or sends an invitation again.
- Nobody accepts or returns their own claim.
- Nobody enters, changes or removes their own charger or tariff, not even an admin.

The range:

- The lowest cost comes from filling the cheapest plugged-in hours first, and the highest from filling the dearest first, by home price.
- No hour is filled beyond the charger's power, and part of an hour counts in proportion.
- No way of charging that energy in that session could cost less than the lowest, or more than the highest, with each hour at the home price that its own employee's tariff for that day gives.

Claims:

- A session with more energy than could fit is refused.
- A whole session is measured against the charger that a clerk entered for the day on which it was plugged in, and never one that the employee supplies. It's refused if there's none.
- A form never comes back with one night's figures under another night's dates.
- Nobody claims for the same minute twice, or for a session that hasn't ended.
- No claim is accepted with more energy than fits the charger that's then entered for its day, or if there's none.
- Accepting several at once never takes a claim that has a mark, or whose employee has a waiting claim without prices.
- A claim isn't accepted until each of its hours has a home price.
- A clerk decides on the figures that they saw. If the claim, its range or the charger for its day has changed since they opened it, whatever it went through meanwhile, they're told, and nothing is decided.
- A clerk can't alter what an employee claimed.
- An accepted claim never changes, even if a price, a charger or a tariff does. It keeps each hour's home price and its parts.
- No claim is ever erased, and nor is its history. Each change adds one step to that, which truly says who made it, when, and what the claim then was.
- Each accepted claim is on exactly one month's payroll list.
- No two claims ever have the same number, even if one has been withdrawn.
- A claim's number never changes.
- A payroll line lists the numbers of just the claims that it adds up.

## Other rules
- An account that a clerk invited, and a charger that a clerk entered for themselves, from when that was allowed, stay as they are. The app can't tell which those are.
- Someone who is invited can ask for their link again by "Forgot your password?". It only goes to the address that was invited, and expires when the first does, so it doesn't count as sending an invitation again.
- All times are Norway's, to the minute. A time that the clocks skipped is refused, and for one that they showed twice, the employee says which they mean.
- A charger has 1 to 43 kW, and is in one of the price areas NO1 to NO5. Each area has its own prices.
- A clerk enters each charger with its first day, from 2000 to 2099. It applies from that midnight until the employee's next one begins. Entering the same first day again replaces it, and a clerk can remove one. Clerks and that employee see the whole list.
- A charger that was saved before they had dates applies from 1 January 2000.
- A claim keeps the charger that it was handed in with. An open claim is marked "Charger changed" just when the power or area for its own day is now different, or gone, and takes that day's charger when it's handed in again.
- Prices are in øre per kWh with two decimals, from -1 000 to 10 000. A corrected price changes the range of every claim that hasn't been accepted.
- A clerk enters, replaces and removes an employee's tariffs by first day, as with chargers, but in a separate list. A new tariff's form starts from the one with the latest first day, even if that hasn't begun, and leaves the first day blank.
- A tariff has either a fixed price, or the market price with a markup and state support. It also has grid rent and VAT. Its amounts are in øre per kWh without VAT, from 0 to 1 000 with two decimals. The share of support and VAT are whole percentages, from 0 to 100.
- The market price is the entered one for the claim's area, which should be without VAT. Support is a share of whatever that alone is above a threshold.
- Grid rent has a day rate from one whole hour of Norway's clocks until a later one, from 00 to 24, either every day or Monday to Friday. Any other hour has the night rate.
- An hour's home price is the fixed price, or the market price plus markup less support. That hour's grid rent is added, and then VAT on the whole. It's rounded once, to a hundredth of an øre, with halves away from zero. It may be negative, or beyond the limits for entered prices.
- Each hour goes by the tariff for its own day in Norway, so a session can meet several. An hour with no tariff costs its entered price, and has no parts.
- An hour on a fixed price doesn't use the entered price. It's never missing one, and never brings the "Own prices" mark.
- A changed tariff works as a corrected price does, and doesn't bring "Charger changed".
- A claim's chart shows home prices, and "Hour by hour" also shows their parts, in øre. Support and VAT are each rounded for showing, so the parts can add up to a hundredth of an øre more or less than the home price. "Market price" or "Fixed price" is left out if it's blank for every hour of the claim.
- Payroll repays the cost that was claimed, whatever the tariff.
- The app keeps who last changed each hour's price. Saving or pasting the same price again isn't a change. A price that was saved before that was kept is nobody's, and so is an hour whose price has been removed.
- Pasted prices have to be whole days, and never replace a different price. One with three digits after its point or comma is refused, since it may be in thousands. If any of it is refused, none is saved.
- The lowest cost is rounded down to whole øre and the highest up. Both ends are within the range.
- A session lasts up to 31 days and has up to 10 000 kWh. A claim is for 0 to 100 000 kr, even if negative prices put its range below zero.
- A typed cost, energy, price or number in a tariff with three digits after a comma or point is refused beside its field, in any language. That includes 1,234.50.
- In a new claim, the last date follows the first by a day, until the employee chooses it themselves.
- When a new claim's typing is put back, as after a reload or Back, both dates come back as they stood. Otherwise the form suggests last night. A correction's typing isn't put back if the claim has been moved to other dates meanwhile.
- On a narrow screen, the claim form's check comes before its Hand in button.
- A claim can be handed in before its prices are entered.
- A claim gets its number when it's first handed in. That has at most nine digits, doesn't begin with 0, and is higher than those of its employee's earlier claims.
- A number is the account's series and then five digits that count its claims, so the third account's first claim is 300001. Series go by the order of invitation, so a number does tell how many accounts came before.
- There are numbers for 9 999 accounts with 99 999 claims each. Every account that's ever invited counts, even if its invitation is withdrawn. Beyond either, handing in is refused.
- Claims that were saved before there were numbers get theirs when the server starts, in the order that each employee first handed them in.
- The number is on the claim's page, in the review queue and in each employee's list. Those lists can be sorted by it, but open by when the car was plugged in.
- "Find by number", on My claims and Review, opens any claim that the person may see, whatever its status. Spaces are ignored. For anything else, it says "There's no such claim." beside the box.
- Under "Possible cost", an employee's list says "Shown once accepted" for a waiting or returned claim, and has a dash for a withdrawn one.
- A waiting or returned claim can be withdrawn, or corrected up to 20 times. A returned claim keeps its minutes, and a withdrawn one frees them.
- An employee can hand in up to 2 000 claims in a calendar year, counting those that they withdraw.
- Returning a claim needs a reason, and so does accepting one that's above its range, or marked "Charger changed" or "Two chargers". One that's below its range is only pointed out.
- A corrected price that leaves the range alone doesn't stop a decision on one claim, even if it brings the "Own prices" mark. The acceptance keeps the corrected price.
- An acceptance can't be undone, so a mistake has to be settled outside the app.
- A waiting claim is marked "Own prices", in the queue and on its page, if its own employee last changed the entered price of any of its hours that uses one. Only clerks and admins see that.
- A waiting claim is marked "Returned before" if it was ever returned, or if it shares a minute with a withdrawn claim of the same employee that was ever returned. Its page gives the number of each of those. Accepting it needs no reason.
- A waiting claim is marked "Two chargers" if any of its minutes is on a day whose charger now has another power or area than its first day's now has, or if only a later day has one. Its page names each such charger and its first day. A change to one of those stops a decision, as a change to the first day's does.
- "Returned before" and "Two chargers" are in the queue and on the claim's page, beside any others, and only clerks and admins see them.
- A clerk can accept, at once, the claims on the current page that are within range and have no mark. If one of them can't be accepted, none is.
- While any waiting claim of an employee lacks a price, all of theirs are held back from that, whatever the page and filters show, and even if just one would be accepted. The queue names each such employee. Their claims can still be accepted on their own pages.
- Payroll goes by the month in which a claim was accepted, and a month's list is final three hours after that month ends, by the server's clock. Nobody closes a month. The list's file has semicolons and decimal commas. Its last column, "Claim numbers", has each line's numbers, lowest first, with a comma and a space between them.
- Someone who is disabled can't sign in. Their claims stay, and can still be accepted and repaid.
