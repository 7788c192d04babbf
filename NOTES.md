# Notes

## Open questions
There are none.

## Rules that must always hold
Who may see and do what:

- A visitor can only sign in. Nobody joins without an invitation, and only an admin invites, sends an invitation again or gives a role.
- An employee sees their own chargers, tariffs and claims. They hand in, correct and withdraw their own claims, and nobody else's.
- An employee can't find out when a colleague was plugged in, or anything else about a colleague's claims or tariffs. So no claim's number depends on a colleague's claims, and looking for a colleague's number gets the same answer as one that no claim has.
- No price that's entered, changed or removed makes any difference to what an employee is sent, even in a refusal, apart from those that their own accepted claims keep. So until a claim is accepted, they see no hour's price, no range, no comparison with one, and no sign of missing prices.
- A clerk or an admin also sees and enters prices, chargers and tariffs, sees every claim, accepts or returns claims, takes out the payroll list, disables and enables employees, and withdraws their invitations.
- Nobody accepts or returns their own claim, or enters, changes or removes their own charger or tariff, not even an admin.

The range:

- No way of charging a session's energy could cost less than the lowest, or more than the highest, with each hour at the home price that its own employee's tariff for that day gives. The two ends come from filling the cheapest or the dearest hours first, never beyond the charger's power, and part of an hour counts in proportion.
- A whole session is measured against the charger that a clerk entered for the day on which it was plugged in, and never one that the employee supplies. If there's none, or the energy doesn't fit it, the claim can be neither handed in nor accepted.

Claims:

- A form never comes back with one night's figures under another night's dates.
- Nobody claims for the same minute twice, or for a session that hasn't ended.
- A claim isn't accepted until each of its hours has a home price.
- Accepting several at once never takes a claim that's outside its range or has a mark, or whose employee has a waiting claim without prices.
- A clerk decides on the figures that they saw, and can't alter them. If the claim, its range or a charger for its days has changed since they opened it, whatever it went through meanwhile, they're told, and nothing is decided.
- An accepted claim never changes, even if a price, a charger or a tariff does. It keeps each hour's home price and its parts.
- No claim is ever erased, and nor is its history. Each change adds one step to that, which truly says who made it, when, and what the claim then was.
- A claim's number never changes, and no other claim ever has it, even if one has been withdrawn.
- Each accepted claim is on exactly one month's payroll list, and a line lists the numbers of just the claims that it adds up.

## Other rules
Accounts:

- Someone who is invited can ask for their link again by "Forgot your password?". It only goes to the address that was invited, and expires when the first does.
- Someone who is disabled can't sign in. Their waiting claims can still be accepted and repaid.

Chargers, tariffs and prices:

- A clerk enters each charger and each tariff with its first day, from 2000 to 2099, and can remove one. It applies from that midnight until the employee's next one begins, and entering the same first day again replaces it.
- A charger has 1 to 43 kW, and is in one of the price areas NO1 to NO5. A price is for one area and hour, in øre per kWh with two decimals, from -1 000 to 10 000.
- A tariff's amounts are in øre per kWh without VAT, from 0 to 1 000 with two decimals, and its percentages are whole, from 0 to 100. A new one's form starts from the tariff with the latest first day, even if that hasn't begun, and leaves the first day blank.
- State support is a share of whatever the market price alone is above a threshold. Grid rent has a day rate from one whole hour until a later one, from 00 to 24, either every day or Monday to Friday, and otherwise a night rate. A home price is rounded to a hundredth of an øre, and may be negative, or beyond the limits for entered prices.
- A corrected price or tariff changes the range of every claim that hasn't been accepted.
- Pasted prices have to be whole days. If any of it is refused, none is saved.
- A number with three digits after a comma or point is refused, in any language, since it may be in thousands. That includes 1,234.50, and goes for pasted prices too.

Handing in:

- All times are Norway's, to the minute. A time that the clocks skipped is refused, and for one that they showed twice, the employee says which they mean.
- A session lasts up to 31 days and has up to 10 000 kWh. A claim is for 0 to 100 000 kr, even if negative prices put its range below zero, and can be handed in before its prices are entered.
- New claim suggests last night, and the last date follows the first by a day until the employee chooses it. When typing is put back, as after a reload or Back, both dates come back as they stood. A correction's typing isn't put back if the claim has been moved to other dates meanwhile.
- On a narrow screen, the form's check comes before its Hand in button.
- A waiting or returned claim can be withdrawn, or corrected up to 20 times, and then takes the charger that its day now has. Withdrawn claims count towards the 2 000 of a calendar year.

Reviewing:

- The lowest cost is rounded down to whole øre and the highest up, and both ends are within the range. A claim that's below its range is only pointed out.
- Marks are in the queue and on the claim's page, beside each other. In the queue, "Charger changed" stands in place of how the cost compares with the range. A returned claim can have that mark too, and its employee sees it. The other three are for waiting claims, and only clerks and admins see them.
- A claim's page names the withdrawn claims behind "Returned before", and each other charger behind "Two chargers". A claim also has two chargers if only a later day of its session has one.
- "Own prices" leaves out hours on a fixed price, and those whose price has been removed. It never stops a decision on one claim by itself, and the acceptance keeps the corrected price.
- Accepting at once takes claims from the table's current page, and accepts all of them or none. An employee's claims are held back from it whatever the page and filters show, even if just one would be accepted. The queue leaves out the clerk's own claims, and names each other employee who is held back.
- A claim's chart shows home prices, and "Hour by hour" also shows their parts. Support and VAT are rounded for showing, so the parts can be a hundredth of an øre off the home price. "Market price" or "Fixed price" is left out if no hour has one.

Numbers, lists and payroll:

- A claim's number is its account's series and then five digits that count the account's claims, so the third account's first claim is 300001. Series go by the order of invitation, so a number does tell how many accounts came before.
- The number is on the claim's page and in each list of claims. Those can be sorted by it, but open by when the car was plugged in. "Find by number" ignores spaces, and opens any claim that the person may see. For anything else, it says "There's no such claim." beside the box.
- Under "Possible cost", an employee's list says "Shown once accepted" for a waiting or returned claim, and has a dash for a withdrawn one.
- Payroll repays the cost that was claimed. A month's list is final three hours after the month ends, and nobody closes it. Its file has semicolons and decimal commas, and its last column, "Claim numbers", has a comma and a space between numbers.

Data from earlier releases:

- A charger that has no date applies from 1 January 2000, and a price that has no author is nobody's. Claims that have no numbers get them as the server starts, in the order that each employee first handed them in.
