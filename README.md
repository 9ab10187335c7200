# Six Clients, One Month

A page on which a freelancer divides a month's hours among clients who pay by the hour, by the milestone or by a monthly fee. It shows what the next hour earns, what each hour really pays, when the money arrives and what losing a client would cost. There's no server, and everything is kept in the browser.

It's written in Stet, whose pages are experimental. It has only been tried in Chromium.

## Using it

Run `stet run`, and open the address that it prints. The page opens on a sample month.

- **Slide** a client's hours. The line above the slider is their pay, and the lock marks what you've promised.
- On a touch screen, a tap or a sideways drag sets the hours when the finger lifts, as one step to undo. A swipe that scrolls changes nothing, wherever it begins. Nor does a drag that's interrupted, as by a call.
- **Edit** the clients, or **Clear all** and add your own. Set the month and its hours above the strip.
- If a client buys half days or whole days, set **Billed in blocks of** in their form. See [Billing in blocks](#billing-in-blocks).
- While a client has hours carried over, their form refuses any other way of paying, says how many there are and keeps what you typed. First work them and finish the month, or save them as 0. Their other terms can be edited, and they can be removed.
- If the month's hours or the cost of late money can't take what you enter, the field goes back, and a notice says what's allowed.
- **What an hour really earns** lists every client at once, however it's sorted.
- Take a **suggested move**, or use **your best month** to rearrange all the unpromised hours at once.
- **Save month** keeps a copy. **Stress test** lists the copies, takes the biggest client out of each and refills the time. You can try any other client too, and see what each costs as planned and at your best.
- **Open** makes a saved month the plan. Unless a saved month is exactly the same as the plan that you had, it first saves that as "April 2027 (set aside)", or the first that's free of "April 2027 (set aside 2)" and so on. One Undo brings the plan back, and leaves the copy. If the browser can't keep the copy, nothing is opened, and a notice says why. A month that's listed, but that the browser couldn't keep, doesn't count as a copy.
- **Finish March** saves the month and opens April, with the unfinished work and the money that's still to come. See [Finishing a month](#finishing-a-month).
- Changes to the plan can be undone until the page is reloaded, or another tab changes it.
- If another tab renames or removes a client whom you're editing, the form says so, and offers to add them as a new one.
- If the browser's storage is full, you can go on planning. Changes that couldn't be kept show until you reload, under a warning that lasts until a save works. If another tab saves first, its work is what's kept, and this tab saves no more until it's reloaded.

## Its rules

### Proved

The rules that must always hold are in bold, and two more are under [Only tested](#only-tested). Each group names the files in site/src/rules that have its claims.

Here a month is *better* if more hours of the promised work get done, or as many for more pay. Meetings aren't work, so no pay is given up for meetings alone. *Pay* is what this month earns, so hours toward a milestone that would be finished in a later month count for nothing.

Pay (deal, client, month and rates):
- **A milestone pays nothing until all its hours are covered.** A client's pay is exactly the fees of those that are covered, counting any hours done.
- **Hours included in a monthly fee are never billed again.** A client pays just the fee until the work passes them and any that are carried over. After that, they also pay the extra rate for each hour past those, to the end of the last block that's begun. Blocks are counted from the month's first hour of work, so the extra hours may not be whole blocks.
- An hourly client pays their rate for the work, rounded up to whole blocks.
- **Rounding never lowers a client's pay, and adds less than one block's price.** With blocks of 1 h it adds nothing.
- Rounding takes no time. A client's hours on offer, their paid, unpaid and promised hours, and those in a true rate are the same with any block.
- Meetings are unpaid, and count toward neither a milestone nor a fee's included hours.
- The month's pay is the sum of what each client owes by those rules.
- Every hour is a meeting, paid work or unpaid work. A client who pays nothing has no paid hours.
- Dropping the unpaid work leaves the pay as it is. Dropping the last block of paid work as well (an hour, if there are no blocks) lowers it, unless a monthly fee includes that work.
- Pay is never negative, and more time never pays less.
- **What the next hour earns is exactly what that hour would add to the client's pay,** for as long as they have work.
- A monthly fee's rate on paper is its pay over the included hours and any extra ones that are billed, to the nearest cent.
- The true rate is the pay, less the cost of waiting, over every hour spent or still owed, to the nearest cent. Once a project pays, the hours that earlier months put into its finished milestones count too. A monthly fee's carried hours don't count. Waiting never costs more than the pay.
- Giving a client on a monthly fee less time than their meetings, carried and included hours leaves their true rate, and the month's, what it would be with exactly that time.

Hours (month):
- No slide, edit or refill leaves a month with more hours than it has.
- Sliding, adding or editing a client takes no hours from another.
- **Changing how a client pays never bills hours that their monthly fee still carries.** That change is refused while there are any, and leaves the month as it was. No other edit bills them either, unless it gives a smaller number of them.
- Sliding, adding, editing or removing a client, or shortening the month, leaves the carried payments as they were.
- A shortened month gives up a client's promised work only if no free or unpromised hours are left, or too few to get past that client's meetings. No other cuts would be better.

Suggestions (suggestions):
- **Suggested moves never take promised hours, or exceed the hours in the month.** Carried hours count as promised. They change nothing about a client but their hours, and no carried payment.
- Every suggestion makes the month better. The code checks that on every call and drops any that doesn't, and the proof is that none gets past the check.
- A suggestion's gain, and the promised work that it covers, are exactly the difference that it makes.
- No arrangement that leaves promised hours alone is better than the best month. If no best month is found, none is better than the month as it is.
- A single move gives hours to at most one client, and takes them from at most one. A better move comes before a worse one.

Losing a client (loss and loss_at_best):
- No client pays more than the one who's picked as the biggest. Of several who pay the same, it's the one who costs most to lose, and then the first listed.
- The cost of losing the biggest client doesn't depend on the order in which the clients are listed.
- Refilling uses only the lost client's hours, and takes none from anyone else. No other refill would be better.
- The cost as planned is the month's pay less the refilled month's, and is never more than the client paid.
- The cost at your best is exactly the difference in pay between two months, one with the client and one without. Neither takes promised hours from a client who stays, or exceeds the month's hours, and no other such month is better.

Payments (cash):
- They add up to the month's pay, and are in the order in which they arrive.
- Each is for exactly what its client owes for a milestone, a monthly fee or some hours, and names any hours that it bills.
- A monthly fee is invoiced on the first day, hours on the last, and a milestone when it's finished, with the work spread evenly. The money arrives after the client's terms and their usual lateness.
- Each payment that's carried in from an earlier month is listed among them once, unchanged and in date order. The whole list comes to the month's pay plus those payments.

Finishing a month (handover and carry):
- **Every cent earned or carried in is either ticked as received or carried out, once.** What's carried out is exactly the unticked payments, unchanged. Those that start ticked are just the ones expected within the month, so none that's late does.
- **However its hours are split among months, a milestone is paid exactly once.** Each month pays exactly the fees of those whose last hour it covers.
- **Hours that a monthly fee bought are never billed again or taken by a suggestion,** however many months later.
- Just the clients whose milestones are all finished leave. The rest keep their order and terms, apart from their hours done, their carried hours and a project's promise.
- The next month is as long, and gives each client their promised time if that fits. Otherwise hours are only taken away.

The form (entry):
- Reading a stored client into the form never crashes, even if their name is blank.

Saved months (shelf, in site/src):
- Setting a plan aside leaves a month in the list that's exactly the same. It adds one only if there was none, under a name that no other has, and changes no other month.

### Where the proofs stop

- They cover the figures that the rules work out, for any number of clients. They don't cover what the page draws or says about those figures, or which rule a button calls.
- They say nothing of a calculation that crashes, as it would if a sum overflowed. Tests divide the longest month at the highest prices, and invoice it in blocks of every length.
- The two rules about milestones and bought hours in later months hold only if she gets there by **Finish**, and doesn't edit that client's terms in between. The arrows carry nothing over, so they show the same milestones paid again.
- They take the code's word for how much work a client has on offer, and Stet's for the calendar. The first is tested against a plain version.

### Checked at run time

- A month that's read from storage is refused if it's overbooked, gives a client more hours than they have work for, or has a number out of range, such as a milestone with all its hours done. The page says so, and shows the sample in place of such a plan. Such a saved month stays in storage, and the others are still listed. Unreadable settings are reported too.
- A client's form is checked as it's saved. Only the form refuses a name that's taken, or a promise of more work than there is, so storage that's edited by hand can have either. It can also give hours done to a later milestone, which count but aren't shown.
- A suggestion is carried out, or a month finished, only if the plan is still the month that was shown.

### Only tested

These are compared with slow, plain versions, on generated months of six clients and 120 to 200 hours, with and without blocks:
- That each client is offered the best of all the single moves to them, using free hours first.
- That of equally good divisions, the search picks one that moves the fewest hours.
- That each charge is invoiced exactly once, and the totals for each calendar month.
- That a new month's promises are cut just as a shortened month's would be. This one compares the two, at 60 hours.

These must always hold too, but depend on what the browser does:
- **Scrolling never changes the plan.** Tests swipe from the sliders and their buttons along drawn paths, and with a second finger. They use Chromium's emulated touch, and no real phone or pen. A touch that only stops a gliding page sets no hours either, which was tried by hand.
- **Opening a saved month never loses the plan that you had, even after a reload.** Tests try it with storage that has room, is full or is nearly full, and after a copy was changed, deleted or never stored. The copy's name is only tested too.

These rest on examples:
- The limit of 744 hours on finishing, which payments are late and the totals that include carried ones.
- The other rates on paper, the reason that's given for the next hour's pay, and turning what's typed in the form into a client.
- All that the page shows and does. Page tests read back its figures, lists and drawings, and try the forms, Undo, two tabs at once, damaged or full storage, the keyboard, a phone's width and random clicking.
- That no amount is split or cut off. Every amount on both screens, and in the list for finishing, is measured, at prices up to the highest and in windows from 320 to 1280 wide.

## What the brief left open

- Time is planned in whole hours. A client's meetings come out of their hours first, and the rest is work.
- Milestones are done in order. The first may have hours done already, which must be fewer than its hours, and go if it's removed. It pays its whole fee once the rest are covered.
- A monthly fee is owed in full, and its included hours count as promised. Hours carried over are worked first, and are promised on top of the month's own promise. Extra hours begin after the carried and included ones, and have their own rate, or go unpaid.
- The time that's promised to a client includes their meetings, so a suggestion takes neither. A shortened month that can't keep every promise keeps the most promised work, whatever that costs, and even if it drops a client who has long meetings. Its notice names each client who lost promised work, with the hours of it that this cut took.
- You can slide below a promise, and a badge says how much of the promised work is missing. The line on how many more hours the month needs includes meetings too. Suggestions cover promises first, even at a loss, and then go for the most pay, whenever it arrives.
- The true rate is the pay, less interest for the days that it's late, over every hour spent or still owed. Agreed terms don't lower it. The interest starts at 12% a year, and can be changed.
- In every true rate, a client on a monthly fee counts for at least their meetings and included hours, even if they're given none.
- Rates count the hours that the pay bought. A milestone's earlier hours join the true rates once it pays, or if it has no fee, once a later one pays in the month that finishes it. Its rate on paper is always over all its hours. A monthly fee's carried hours are left out of every rate. The month's rate says how many hours were worked earlier, are still owed or are left out.
- A monthly fee is invoiced on the first day, and hours on the last. A milestone is invoiced when it's finished, with the work spread evenly. Money arrives after the client's terms and their usual lateness. Payments aren't dated for a month after 9997, since the calendar ends with 9999.
- The biggest client is the one who pays most. Of several, it's the one who costs most to lose after refilling, and only if that ties too is it the first listed.
- A refill uses only the lost client's hours, on whatever work the other clients still have on offer. It covers promises first, as a suggestion does.
- The stress test gives two costs for each client. The cost **as planned** is the month's pay less the refilled month's. The cost **at your best** is the pay of your best month with them, less that of your best month without them. Each of those may use all the month's hours, and is the month as it stands if nothing is better. A negative cost is shown as a gain.
- Deleting a saved month, or saving over it with **Replace it**, gives a notice that offers **Restore**. If the name is taken, the month comes back beside the other, with "(restored)" added.
- Escape or a reload drops a half-filled client form. The plan from before **Clear all** is kept only by Undo. A browser that's killed can lose its last minute of saves.
- An amount is never split or cut off. A label under a slider is left out if its price doesn't fit, and its tooltip still has it.
- Choosing a currency changes the symbol, and converts nothing.

## Billing in blocks

- A client who pays by the hour or by a monthly fee can be **Billed in blocks of** 1 to 40 whole hours. Blank means 1, and so does a plan or a month that was stored without one. A longer block shows on the client, and repeats when a month is finished.
- The month's work is rounded up to whole blocks, without the meetings. The hours billed may pass those available, and the payment names them.
- A monthly fee bills nothing more until the work passes its carried and included hours. From then on, its extra hours are the rounded work less those. So with 40 h included and blocks of 3, 40 h of work pay just the fee, and 41 h make 42, of which 2 are billed.
- Rounding takes none of her time. Sliders, the strip, promises, true rates and the hours that carry over go by the hours that she gives. Work in a billed block is paid work, and the rate on paper counts the hours billed.
- The hour that begins a block earns all of it, and the rest of the block earns $0. The client's row says which the next hour is, and the line above their slider goes up in steps.
- **With blocks of 1 h, every figure is as it would be without blocks.** That's proved of the pay and the hours, as above, and tested of what the page shows.

## Finishing a month

- **Finish March** takes the planned hours as worked. It first shows what will carry over and who will leave. Confirming saves the month as "March 2027 (finished)", replacing any of that name as **Replace it** does, and opens April with the same length. One Undo brings March back, and leaves the saved copy.
- Finished milestones go, and so does a client with none left. A part-done milestone keeps its hours done. A project's promise falls by the work done, to no less than zero.
- A monthly fee's included hours that weren't worked carry over, without meetings, until they're worked.
- Everything else about a client repeats, and so does any promise but a project's. Each starts at exactly their promised time. If that doesn't fit, it's cut as a shortened month is, with that notice.
- Every payment is listed, earlier months' too. Those expected within the month start ticked as received, whether carried or its own. One that's marked late starts unticked, and she can change any tick. The unticked carry over with their client, charge, amount and dates, whatever later happens to that client. Payments are ticked at no other time.
- Carried payments are listed by date among the month's own, ahead of any on the same day, and count in the totals. One that's expected before the plan's month is marked late, and counts in the plan's month. They're no part of the pay, rates, suggestions or stress test.
- **Clear all** drops the carried payments, and is offered for them even if no client is left. **Load the sample** keeps them. The arrows move only the month's own dates.
- Finishing is refused if payments can't be dated in either month, or if a client's work and meetings would pass 744 hours. As in the form, that work includes their extra hours.
- If the plan changes while the list is open, as it may in another tab, that list can't be confirmed.
- If storage is full, finishing goes ahead under the usual warnings.

## Limits

- The stress test says that "No paid work fits" hours that would add no pay, even if they're in a block that a client is billed for.
- With storage nearly full, finishing can keep the new month and not the finished copy. The warning comes only afterward, and a reload loses that copy.
- The arrow to the next month bills the same milestones again and carries no payment, and nothing beside it suggests **Finish**.
- A monthly fee's blocks count from the month's first hour, so an invoice can be for part of a block, as it can when carried hours end in the middle of one.
- Suggestions give no value to work that would pay in a later month, so one may take unpromised hours from a long milestone without mentioning it.
- In a full month, an edit such as a longer meeting can leave a milestone unfinished, with no notice.
- If another tab finishes the month, an open form's edits to a milestone can end up beside a different one, and **Keep mine** doesn't say so.
- Ctrl+Z in the field for the month's hours undoes only the typing, and not the hours that were cut. Undo, or those keys outside the field, brings back both.
- Deleting a saved month doesn't ask first, and **Restore** is offered for only 10 seconds. Undo doesn't bring the month back, and takes back the plan's last change instead.
- In high contrast (forced colors), the strip of hours, the sliders' tracks and the bars of rates are blank. The figures and controls still show.

## The code

| In site/src | |
|-|-|
| rules/ | The types, the sums and their claims, with no vars or views |
| rules/proofs/ | The lemmas that show that the search finds the best division, that cuts take promised work last, and that the biggest client costs the same in any order |
| rules/*.tests | The rules' tests, with generated months in fixtures.tests and a plain version of the pay in model.tests |
| plan.stet, shelf.stet, preferences.stet | The state: the current month, the saved months and the settings |
| app.stet, views/ | The views, with their styles beside them |
| *.tests | The page tests |

The stress test searches for a best month once for each client, so its time grows with the square of their number. Where each offers all of a 744-hour month, it opens in under a second for six clients, and in about 8 for 24. Finishing such a month takes under a second.

Check it with `stet prove --thorough` and `stet test --thorough --scripts`.

It uses Stet's look, data table, undo history, dialogs, tabs, menus, toasts, tooltips, shortcuts and icons. It leaves out widgets/range_slider, which has two thumbs where a client needs one. The clients, the payments and the losses are lists and not data tables, since each row is mostly a slider or a drawing, and their order is fixed. The payments to tick are a form's checkboxes.
