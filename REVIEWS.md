# Reviews

## 9 January 2027, at ff71d12

### Bug: a new claim that's finished the next day is handed in for the wrong night
**Input.** At 21:00 on Monday 1 March 2027, Ann opens New claim for the night before. The dates read 28 February and 1 March, which is right. She types 20:17, 06:17, 9 kWh and 9 kr, and puts the phone down. At 08:00 on Tuesday the tab reloads, as it does once a phone has discarded it, and she presses Hand in. In a scene, that's `wait(11h)`, the typing, `wait(11h)` and `tab.reload()`.

**The right answer** is a claim for Sunday 28 February, 20:17 to 06:17, since that's what she filled in. Otherwise the form shouldn't come back looking complete. The night decides which prices the claim is checked against and which minutes it takes, and an acceptance can't be undone.

**What it did.** Both times, the energy and the cost came back, but the dates had become 1 and 2 March. There was no notice, and the form said "The energy fits, and the times overlap no other claim of yours." The claim was saved for **Monday 1 March**, 20:17 to 06:17.

- It's the same if she typed those two dates herself, or if she follows a link away and comes Back.
- Other dates that she typed, such as 19 and 22 February, are replaced by 1 and 2 March too, and Hand in saves that night. A notice does then quote her dates, but the rest of the form is filled in.
- I saw all of those in both Chromium and the simulated browser. In the simulated one, closing the tab and opening the screen again does it too, under "What you had typed here has been put back."
- A reload before midnight keeps the dates.

### For the owner to decide
README.md or NOTES.md allows each of these. I tried them, and each could hurt someone.
- **On a public holiday, too high a cost is "Within range".** Take 20 kWh from 10:00 to 14:00 on Friday 25 December 2026, at 50 øre, with a markup of 4, grid rent of 40 on weekdays from 06 to 22 and otherwise 20, and 25% VAT. A bill with the night rate on holidays has 18.50 kr, which is marked "Below range". The range is 23.50 to 23.50 kr.
- **A claim whose price area has been put right is still judged on the wrong one.** Bo claims 5 kr for 10 kWh in NO1, at 50 øre. A clerk corrects his charger to NO4, at 10 øre, where it can only have cost 1 kr. The claim is marked "Charger changed" and needs a reason, but its range is still 5.00 to 5.00 kr, and it's accepted on that.
- **An admin can repay themselves.** One invited a second address, gave it a charger, claimed 5 000 kr from it and accepted that with a reason. It went on the payroll list like any other.
- **After a backup is restored, one number can mean two claims.** 300002 was Ann's 3 December before the restore, and her 9 December after it. A payroll file from before would then point to the wrong claim.
- **Someone who is disabled isn't repaid for a returned claim.** They can't hand it in again, and a clerk is told "This claim has already been returned." The only way out is to enable them again.
- **A final payroll list can grow if the server's clock is set back by over three hours.** March's was final and empty at 04:00 on 1 April. The clock went back five hours, a claim was accepted, and March was then final with 5 kr on it.
- **The 10 000th account can never claim.** Its invitation and its charger are taken with no warning, and its first claim gets "There are no claim numbers left for your account." That's the open question in NOTES.md.

### What else I tried, and found nothing wrong with
- **On the built server:** the edges of times, energy and cost, and the hour that the clocks skip. A colleague's number and oddly typed ones, and whether a reply's headers or a new id tell of a colleague. Inviting an address that's taken, and starting with an employee's as ADMIN_EMAIL. Seventeen odd ways of writing a pasted price, and the largest paste. Accepting 100 claims of 31 days at once, which took 0.2 s.
- **Several at once:** two employees on two connections each, and two clerks, with the server killed four times. None of the 629 claims that it confirmed was lost, no two overlapped or shared a number, and payroll added up.
- **On the page:** 24 ways of typing a cost, in six languages. Accepting several from a later page, sorting the queue, and the payroll file. Typing that might stray to another claim, another price area or the next person at the browser. Two clerks on one day's prices or one tariff, a correction that meets a return or another correction, a reload on the night that the clocks go back, and a month-long claim with negative prices.

## 9 January 2027, a second review, at 17552cc
The code is as it was for the first review, so that one's bug is still there.

### Bug: Accept isn't stopped if the claim was returned and corrected while the clerk had it open
**Input.** Ann has 7.4 kW, and claims 2 kr for 4 kWh from 20:00 to 23:00, at 50 øre. Kari opens the claim and leaves it on her screen. Another clerk returns it. Five seconds later, Ann corrects it to 9 kr for 18 kWh. Kari then presses Accept, once.

**The right answer** is that Kari is told, and nothing is decided. NOTES.md says so of any claim that has changed since the clerk saw it. It's also what happens if Ann makes that same correction with no return: "That wasn't saved, because this has changed since you opened it."

**What it did.** The claim was accepted for **9 kr**, with no warning, and that can't be undone.

- Her page had been redrawn with the new figures and history, so it only catches a clerk who doesn't read it again. That's also so with no return, where she is stopped.
- I saw it in Chromium on the built server, and in the simulated browser. In a scene, that's `waiting_claim(4)`, Kari's tab on the claim, the admin's return, `wait(1m)`, a correction to 6.50 kr, `wait(1s)` and Accept.
- She is stopped if her tab was hidden through both changes, or if they reach it together.

### For the owner to decide
README.md or NOTES.md allows each of these. I tried them, and each could hurt someone.
- **A returned claim that's handed in again unchanged is accepted with the routine ones.** One was returned with "That was your own car", and came back as it was. The queue showed a plain "Within range", with no sign of the return, and "Accept 2 within range" accepted it.
- **One minute on an old charger gives the whole session its power and area.** Cy has 22 kW in NO2, at 100 øre, and from 1 November 2.3 kW in NO4, at 10 øre. He claims 200 kr for 200 kWh, from 23:59 on 31 October to 10:00. Under 24 kWh could have been charged, for under 3 kr. It's "Within range", has no mark, and can be accepted with others.
- **Accepting several at once can tell an employee when a colleague was plugged in,** if clerks enter only the prices that claims need. Bo claims 20:10 to 22:50, and a clerk enters those three hours. Ann hands in 0.01 kWh for 0 kr in each of that day's 24 hours. Accepting all that are within range then takes just two of hers, for 21:00 and 22:00, and her list shows that. The clerk would see her odd claims in the queue.
- **A wrong paste can only be put right an hour at a time.** Pasting the right prices over it is refused, and nothing clears a day. So a month that's pasted into the wrong area, or in kroner, is up to 745 fields to retype or empty.

### What else I tried, and found nothing wrong with
- **A large employer:** 200 employees with tariffs, and a claim each for every night of a year, 73 000 in all. A queue of 6 200 opened in Chromium in 0.2 s, and so did accepting a page of it. The payroll file had all 200 lines, and a restart took 0.5 s.
- **Accounts:** two admins who demote each other at once, 200 times. A clerk who withdraws an active account or an admin's invitation. Invitations that are disabled, repeated or expired, twelve odd addresses, and missing mail settings. A second server on the same data.
- **Privacy on an open page:** nothing reaches an employee's tab when a colleague's claim is accepted or a price changes. A clerk who is demoted is sent nothing more, and Back after signing out shows nothing.
- **The queue and payroll:** both filters, sorting by four columns, and names with commas, quotes, formulas or line breaks. A claim that changes while Accept or Withdraw is asking. Ten claims accepted from ten tabs.
- **Forms:** a session of several days through a reload or Back on the same day, and a sign-in in the middle of a claim. Lost, late and repeated saves of a correction and a tariff. Removing a tariff while typing the next. Odd ways of typing a power, an hour's price and a day rate's hours. Dates typed key by key, and before the script has come.
- **Screens:** the clerk's at 360 pixels wide, far-off months and days in the address, and 100 random steps from each of eight screens.
