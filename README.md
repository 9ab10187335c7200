# Six Clients, One Month

A page on which a freelancer divides a month's hours among clients who pay by the hour, by the milestone or by a monthly fee. It shows what the next hour earns, what each hour really pays, when the money arrives and what losing a client would cost. There's no server, and everything is kept in the browser.

It's written in Stet, whose pages are experimental. It has only been tried in Chromium.

## Using it

Run `stet run`, and open the address that it prints. The page opens on a sample month.

- **Slide** a client's hours. The line above the slider is their pay, and the lock marks what you've promised.
- **Edit** the clients, or **Clear all** and add your own. Set the month and its hours above the strip.
- Take a **suggested move**, or use **your best month** to rearrange all the unpromised hours at once.
- **Save month** keeps a copy. **Stress test** lists the copies, takes the biggest client out of each and refills the time. You can try any other client too.
- Changes to the plan can be undone until the page is reloaded, or another tab changes it.

## Its rules

### Proved

- **A milestone pays nothing until all its hours are covered.** The pay is exactly the fees of those that are covered.
- **Hours included in a monthly fee are never billed again.** The pay is the fee, plus the extra rate for each hour past them.
- **Suggested moves never take promised hours, or exceed the hours in the month.** They change nothing about a client but their hours.
- No month holds more hours than it has, whether it comes from a slider, an edit or a refill. One that's read from storage is checked as it's read.
- Pay is never negative, and more work never pays less.
- What the next hour earns is exactly what that hour would add to the client's pay.
- The payments add up to the month's pay, and are in the order in which they arrive.
- No client pays more than the one who's picked as the biggest. Refilling uses only the lost client's hours, and takes none from anyone else.

The first two are proved for a given number of hours of work. Taking the meetings off a client's time to get that number, and adding up the clients, are only tested.

### Only tested

- That the best month, a refill and the cuts to a shortened month are the best possible. Their search is compared with trying every division of small generated months. Which single moves are offered is tested by examples.
- True rates, payment dates, the totals for each calendar month and the cost of a loss.
- All that the page shows and does. Page tests read back its figures, lists and drawings, and try the forms, Undo, two tabs at once, damaged or full storage, a phone's width and random clicking.

## What the brief left open

- Time is planned in whole hours. A client's meetings come out of their hours first, and the rest is work.
- Milestones are done in order. Each month stands alone, so for one that's part done, enter the hours that are left.
- A monthly fee is owed in full, and its included hours count as promised. Extra hours have their own rate, or go unpaid.
- You can slide below a promise, and the page flags it. Suggestions cover promises first, even at a loss, and then go for the most pay, whenever it arrives.
- The true rate is the pay, less interest for the days that it's late, over every hour spent. The interest starts at 12% a year, and can be changed.
- A monthly fee is invoiced on the first day, and hours on the last. A milestone is invoiced when it's finished, with the work spread evenly. Money arrives after the client's terms and their usual lateness.
- The biggest client is the one who pays most. Available work is whatever the other clients still have on offer.
- Choosing a currency changes the symbol, and converts nothing.

## The code

| In site/src | |
|-|-|
| rules/ | The types, the sums and their claims, with no vars or views |
| plan.stet, shelf.stet, preferences.stet | The state: the current month, the saved months and the settings |
| app.stet, views/ | The views, with their styles beside them |
| *.tests | The page tests |

Check it with `stet prove --thorough` and `stet test --thorough --scripts`.

It uses Stet's look, data table, undo history, dialogs, tabs, menus, toasts, tooltips, shortcuts and icons. It leaves out widgets/range_slider, which has two thumbs where a client needs one. The clients, the payments and the losses are lists and not data tables, since each row is mostly a slider or a drawing, and their order is fixed.
