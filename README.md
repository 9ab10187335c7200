# Six Clients, One Month

This page helps a freelancer divide a month's hours among clients who pay by the hour, by the milestone or by a monthly fee. It shows what the next hour earns, what each hour really pays, when the money arrives and what losing a client would cost. There's no server, and everything is kept in the browser.

It's written in Stet, whose pages are experimental. It has only been tried in Chromium.

## Try it

Run `stet run` in this folder, and open the address that it prints. The page opens on a sample of six clients, dated this month. It has 160 hours, of which 4 are free, and pays $10,835. Once meetings, unpaid work and late payment are counted, that's a true rate of $69.21 an hour.

1. Look at Juniper Coffee's row, which says "6 h more finishes Packaging, for $1,200." You need two more hours than are free.
2. Slide Fern & Field from 20 h down to 15. The month still pays $10,835, because their fee didn't cover those five hours.
3. Slide Juniper Coffee from 27 h up to 33. That finishes Packaging, and the month pays $12,035.
4. Press **Use** beside **Your best month**, which rearranges the hours that you haven't promised. The month pays $12,540, at a true rate of $78.09.
5. Press **Save month**, and then **Save**. The stress test opens, and says "Losing Harbor Bank would cost $3,200", even after their time is refilled with other work.
6. Go back to **Plan**, and press **Finish** beside the month's name. The list has $2,380 ticked as received. Confirm it, and the next month opens at $7,310, with $10,160 still to come.

To plan your own month, press **Clear all** and then **Add a client**, and set the month and its hours above the strip. On each slider, the line is the client's pay, and the lock marks what you've promised.

## What's proved, and what's only tested

Stet proves the main sums for any number of clients: the pay, the true rates, the suggestions' gains, the cost of losing a client, the payments and what carries into the next month. It also proves that no arrangement that keeps your promised hours beats your best month. The rules below say which of them are proved.

All that the page shows and does is only tested, including which rule a button calls. Page tests read back its figures, lists and drawings. They try the example above, the forms, Undo, two tabs at once, damaged or full storage, the keyboard, a phone and random clicking. Other tests compare the rules with slow, plain versions, on generated months of six clients and 120 to 200 hours.

The proofs say nothing of a calculation that crashes, as it would if a sum overflowed, so tests divide and invoice the longest month at the highest prices. They also take the code's word for how much work a client has on offer, which is tested, and Stet's word for the calendar.

To check it all, run `stet prove --thorough` and `stet test --thorough --scripts`.

## Rules that must always hold

These are proved:
- A milestone pays nothing until all its hours are covered, and then pays its whole fee.
- Hours included in a monthly fee are never billed again.
- Suggested moves never take promised hours, or exceed the hours in the month.
- Rounding up to a block never lowers a client's pay, and adds less than one block's price. So with blocks of 1 h, the pay and the hours are as they would be without blocks.
- What the next hour earns is exactly what that hour would add to the client's pay, for as long as they have work.
- No edit bills the hours that a monthly fee still carries, unless it gives a smaller number of them. While there are any, a change in how the client pays is refused, and leaves the month as it was.
- When a month is finished, every cent that was earned or awaited is either ticked as received or still awaited, once.
- However its hours are split among months, a milestone is paid exactly once.
- Hours that a monthly fee bought are never billed again or taken by a suggestion, however many months later.

The last two hold only if you get to the later month by **Finish**, and don't edit that client's terms in between.

These depend on the browser, and are only tested:
- Scrolling never changes the plan, wherever the swipe begins. The tests use Chromium's emulated touch, and no real phone or pen. A touch that only stops a gliding page sets no hours either, which was tried by hand.
- Opening a saved month never loses the plan that you had, even after a reload.

## The other rules

Here a month is *better* if more hours of the promised work get done, or as many for more pay. Meetings aren't work, so no pay is given up for meetings alone. *Pay* is what this month earns, whenever it arrives. Hours are *carried* from an earlier month, and payments are *awaited* from one, though the page says that both carry over.

### Pay

Proved:
- The month's pay is the sum of what each client owes. It's never negative, and more time never pays less.
- Time is planned in whole hours. Meetings come out of a client's hours first, are unpaid, and count toward neither a milestone nor a fee's included hours.
- An hourly client pays their rate for the month's work, rounded up to whole blocks, which may pass the hours available.
- Milestones are done in order, and their hours done count toward them.
- A monthly fee is owed in full, and bills nothing more until the work passes its carried and included hours. Its extra hours are then the rounded work less those, and have their own rate or go unpaid. So with 40 h included and blocks of 3, 40 h of work pay just the fee, and 41 h make 42, of which 2 are billed.
- Rounding takes no time. The hours on offer, the paid, unpaid and promised hours, and those in a true rate are the same with any block.
- Every hour is a meeting, paid work or unpaid work, and a client who pays nothing has no paid hours. Dropping the unpaid work leaves the pay as it is. Dropping the last block or hour of paid work too lowers it, unless a monthly fee includes that work.

Tested:
- A client who pays by the hour or by a monthly fee can be **Billed in blocks of** 1 to 40 whole hours. Blank means 1, and so does a month that was stored without a block. A longer block shows on the client.
- The hour that begins a block earns all of it, and the rest earn $0, though they count as paid work. The client's row says which the next hour is, and the line above their slider goes up in steps.

### Rates

Proved:
- The true rate is the pay, less interest for the days that it's late, over every hour spent or still owed, to the nearest cent. Agreed terms don't lower it, and waiting never costs more than the pay.
- In every true rate, a client on a monthly fee counts for at least their meetings and included hours, even if they're given none. Their carried hours are left out.
- Once a project pays, the hours that earlier months put into its finished milestones count too, even those of one that has no fee.
- A monthly fee's rate on paper is its pay over the included hours and any extra ones that are billed, to the nearest cent.

Tested:
- A milestone's rate on paper is over all its hours.
- The interest starts at 12% a year, and can be changed.
- The month's rate says how many hours were worked earlier, are still owed or are left out.
- **What an hour really earns** lists every client at once, however it's sorted.

### Hours and promises

Proved:
- No slide, edit or refill leaves a month with more hours than it has. Sliding, adding or editing a client takes no hours from another.
- A client's promised time includes their meetings. A monthly fee's included hours count as promised, and its carried hours are promised on top.
- If a shortened month or a new one can't fit its hours, it only takes hours away, and no other cuts would be better. So it keeps the most promised work, whatever that costs, and even if it drops a client who has long meetings. A client loses promised work only if no free or unpromised hours are left, or too few to get past their meetings.

Tested:
- A cut's notice names each client who lost promised work, with the hours of it that this cut took. Of equally good cuts, a new month makes the same one as a shortened month.
- You can slide below a promise, and a badge says how much of the promised work is missing. The line on how many more hours the month needs includes meetings too.

### Suggestions

Proved:
- A suggestion changes nothing about a client but their hours. Its gain, and the promised work that it covers, are exactly the difference that it makes.
- Every suggestion makes the month better, so it may cover a promise at a loss. The code checks that on every call, and the proof is that none gets past the check.
- No arrangement that leaves promised hours alone is better than the best month, or than the month as it is if no best month is offered.
- A single move gives hours to at most one client, and takes them from at most one. A better move comes before a worse one.

Tested:
- Each client is offered the best of all the single moves to them, using free hours first.
- Of equally good divisions, the search picks one that moves the fewest hours.
- A suggestion is carried out only if the plan is still the month that was shown. That's checked on every call.

### Losing a client

Proved:
- The biggest client is the one who pays most. Of several, it's the one who costs most to lose, and then the first listed. That cost doesn't depend on the clients' order.
- A refill uses only the lost client's hours, on work that the others have on offer, and takes none from anyone. No other refill would be better.
- The cost **as planned** is the month's pay less the refilled month's, and is never more than the client paid.
- The cost **at your best** is the pay of your best month with them, less that of your best month without them. Each of those may use all the month's hours.

Tested:
- The stress test lists the saved months, and takes the biggest client out of each. You can try any other client, and a negative cost is shown as a gain.

### Payments

Proved:
- A month's payments are listed by date, and come to its pay plus those that it awaits. Each that's awaited is listed once, unchanged.
- Each of its own is for exactly what its client owes for a milestone, a monthly fee or some hours, and names any hours that it bills.
- A monthly fee is invoiced on the first day, hours on the last, and a milestone when it's finished, with the work spread evenly. The money arrives after the client's terms and their usual lateness.
- Sliding, adding, editing or removing a client, shortening the month and taking a suggestion all leave the awaited payments alone.

Tested:
- Each charge is invoiced exactly once, and counts in the total for the calendar month in which it's expected.
- An awaited payment comes ahead of the month's own on the same day. If it was expected before the plan's month, it's marked late and counts in the plan's month. It's no part of the pay, rates, suggestions or stress test.
- **Clear all** drops the awaited payments, and is offered for them even if no client is left. **Load the sample** keeps them, and the arrows move only the month's own dates.
- Payments aren't dated for a month after 9997, since the calendar ends with 9999.

### Finishing a month

Proved:
- Finishing takes the planned hours as worked. Finished milestones go, and so does a client with none left. A part-done milestone keeps its hours done, and a project's promise falls by the work done, to no less than zero.
- A monthly fee's included hours that weren't worked are carried, without meetings, until they're worked. They're worked first.
- The clients who stay keep their order and all their other terms. The next month is as long, and starts each at their promised time, cut to fit if it must be.
- Every payment is listed, and just those expected within the month start ticked as received, so a late one doesn't. The next month awaits exactly those that you leave unticked, unchanged.

Tested:
- **Finish March** first shows what will carry over and who will leave. You can change any tick there, and payments are ticked at no other time. If the plan changes while that list is open, as it may in another tab, the list can't be confirmed.
- Confirming saves the month as "March 2027 (finished)", replacing any of that name as **Replace it** does. One Undo brings March back, and leaves the copy. If storage is full, finishing goes ahead under the usual warnings.
- Finishing is refused if payments can't be dated in either month, or if a client's work, extra hours and meetings would pass 744 hours.

### Saved months

Proved:
- Setting a plan aside leaves a month in the list that's exactly the same. It adds one only if there was none, under a name that no other has, and changes no other month.

Tested:
- **Save month** keeps a copy, which later changes don't reach.
- **Open** makes a saved month the plan. It first sets your plan aside as "April 2027 (set aside)", or the first that's free of "April 2027 (set aside 2)" and so on. One Undo brings the plan back, and leaves the copy.
- If the browser can't keep the copy, nothing is opened, and a notice says why. A month that's listed, but that the browser didn't store, doesn't count as a copy.
- Deleting a saved month, or saving over it with **Replace it**, gives a notice that offers **Restore**. If the name is taken, the month comes back beside the other, with "(restored)" added.

### Forms, sliders and amounts

Proved:
- Reading a stored client into the form never crashes, even if their name is blank.

Tested:
- A client's form is checked as it's saved, and refuses a name that's taken or a promise of more work than there is. Escape or a reload drops a half-filled form.
- The first milestone may have hours done already, which must be fewer than its hours, and go if it's removed.
- If a client has carried hours, the form names them as soon as you pick another way of paying, and keeps what you typed. First work them and finish the month, or save them as 0. You can still edit their other terms, or remove them.
- If another tab renames or removes a client whom you're editing, the form says so, and offers to add them as a new one.
- If the month's hours or the cost of late money can't take what you enter, the field goes back, and a notice says what's allowed.
- On a touch screen, a tap or a sideways drag sets the hours when the finger lifts, as one step to undo. A drag that's interrupted, as by a call, is dropped.
- An amount is never split or cut off, in windows from 320 to 1280 wide. A label under a slider is left out if its price doesn't fit, and its tooltip still has it.
- Choosing a currency changes the symbol, and converts nothing.

### Storage

Tested:
- Changes to the plan can be undone until the page is reloaded, or another tab changes it. The plan from before **Clear all** is kept only by Undo.
- If the browser's storage is full, you can go on planning. Changes that couldn't be kept show until you reload, under a warning that lasts until a save works. If another tab saves first, its work is what's kept, and this tab saves no more until it's reloaded.
- A stored month is checked as it's read, and is refused if it's overbooked, gives a client more hours than they have work for, or has a number out of range. The page says so, and shows the sample in place of such a plan. Such a saved month stays in storage, and the others are still listed. Unreadable settings are reported too.

## Limits

- The stress test says that "No paid work fits" hours that would add no pay, even if they're in a block that a client is billed for.
- With storage nearly full, finishing can keep the new month and not the finished copy. The warning comes only afterward, and a reload loses that copy.
- The arrow to the next month bills the same milestones again and carries no payment, and nothing beside it suggests **Finish**.
- A monthly fee's blocks count from the month's first hour, so an invoice can be for part of a block, as it can when carried hours end in the middle of one.
- Suggestions give no value to work that would pay in a later month, so one may take unpromised hours from a long milestone without mentioning it.
- In a full month, an edit such as a longer meeting can leave a milestone unfinished, with no notice.
- If another tab finishes the month, an open form's edits to a milestone can end up beside a different one, and **Keep mine** doesn't say so.
- Ctrl+Z in the field for the month's hours undoes only the typing, and not the hours that were cut. Undo, or those keys outside the field, brings back both.
- Deleting a saved month doesn't ask first, and **Restore** is offered for only 10 seconds. Undo doesn't bring the month back, and takes back the plan's last change instead.
- In high contrast (forced colors), the strip of hours, the sliders' tracks and the bars of rates are blank. The figures and controls still show.
- If you move one slider by the keys while a finger is dragging another, Undo gives the hours that were under that finger, even if its drag was dropped.
- A browser that's killed can lose its last minute of saves.
- Storage that's edited by hand can have a name twice, or a promise of more work than there is. It can also give hours done to a later milestone, which count but aren't shown.
- The stress test searches for a best month once for each client, so its time grows with the square of their number. Where each offers all of a 744-hour month, it opens in under a second for six clients, and in about 8 for 24. Finishing such a month takes under a second.

## The code

| In site/src | What's there |
|-|-|
| rules/ | The types, the sums and their claims, with no vars or views. A `spec fn` checks the code, so keep it apart from what it checks, however alike they look |
| rules/proofs/ | The lemmas that show that the search finds the best division, that cuts take promised work last, and that the biggest client costs the same in any order |
| rules/*.tests | The rules' tests, with generated months in fixtures.tests and a plain version of the pay in model.tests |
| plan.stet, shelf.stet, preferences.stet | The state: the current month, the saved months and the settings |
| month_actions.stet | Saving, deleting, opening, finishing and resizing a month, with their notices |
| app.stet, views/, words.stet | The views, with their styles beside them, and how figures are written. views/drag.stet tells how a drag works |
| app.tests, page_tests/ | The page tests, by subject. They act through steps.tests, and read the page back through reading.tests |

It uses Stet's look, data table, undo history, dialogs, tabs, menus, toasts, tooltips, shortcuts and icons. It leaves out widgets/range_slider, which has two thumbs where a client needs one. The clients, the payments and the losses are lists and not data tables, since each row is mostly a slider or a drawing, and their order is fixed. The payments to tick are a form's checkboxes.
