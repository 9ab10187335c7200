# Reviews

The owner has settled all of these. The second review's two bugs are fixed, and so are questions 1, 3 and 9. The rest stay as they're built, and are among README.md's limits.

## 2027-01-08, at 5bb64ba

One bug, in the stress test's wording. I found no wrong amount and no panic.

### What I tried

All of it was in the page, in Chromium.

- 208 random months, in runs of up to three joined by Finish, with blocks, carried hours, zero fees, ties and a leap year. A separate model agreed on the pay, next hours, the month's true rate, the best month, both costs of each loss, the payments and what carried over.
- The form: decimal commas, odd blocks and names, a refused entry that's then corrected, a change in how a client pays, and milestones removed and added.
- Double clicks, 122 Undos in a row, seven deletions in a row, two tabs editing and finishing, storage that's really full, and a window 320 wide.
- The highest price for 744 h, at 99% and a year late. With 24 clients, the stress test opened in about 4 seconds.

### Bug: the stress test says that no paid work fits, when some does

- **Input:** an 8 h month, with no meetings or promises. Ash pays $100 an hour, offers 8 h and has 8. Bell pays $50 an hour in blocks of 8, offers 8 h and has none. Open the stress test, which loses Ash.
- **Right answer:** the cost is $400, and Bell's work fits all 8 h, though the last 7 add no more pay. The ticket and README.md both say that work in a billed block is paid work. Given those 8 h, Bell shows on the planner as "8 h paid".
- **What it did:** the cost is right, but it says "No paid work fits the other 7 h". She's told that Bell has no paid work for 7 hours that Bell is paying for.
- On the sample, give Otto Cycles blocks of 4. Losing Harbor Bank says "No paid work fits the other 9 h", though Otto has one more paid hour on offer.

### For the owner to decide

Each of these could hurt her, but the rules allow it or name it as a gap. I saw each one. They start from the sample unless they give a month, and March stands for whichever month is open.

1. **Looking at an old month can lose the current one.** Finish March, change April, open "March 2027 (finished)" and reload. April is gone, with her changes and her ticks. Only Undo kept it, and the notice doesn't say that a reload ends Undo.
2. **With storage nearly full, finishing can keep April and lose March.** With room for 900 more characters, the plan is saved and the finished copy isn't. She's warned only afterwards, and a reload leaves no March.
3. **Changing how a client pays drops their carried hours, without a word.** Slide Harbor Bank to 38 h and finish, so that 10 h carry over. Change them to $120 an hour, with 50 h available. All 50 h of work are billed, at $6,000, though March's fee bought 10 of them.
4. **The arrow to the next month still bills Logo and Cover again,** and carries no payment. Nothing beside it says that she may want Finish.
5. **A monthly fee's blocks are counted from the month's first hour,** so an invoice can be for part of a block. With blocks of 3, Harbor Bank's 41st hour of work bills 2 h, which is README.md's open question. Carried hours do the same to a fee whose own hours are whole blocks. Give them blocks of 8, slide them to 41 h and finish. March's 33 h of work began the fifth block, yet 7 h carry over, and April's first extra hour bills 1 h and not 8.
6. **Suggestions give no value to work that would pay next month.** In a 20 h month, Birch has all 20, unpromised, toward a 40 h milestone of $4,000. Ash offers 20 h at $10. The page suggests moving all 20 to Ash for "+$200", and doesn't mention the milestone.
7. **In a full month, an edit can undo a milestone with no notice.** Slide Otto Cycles to 27 h and Northlight Labs to 24, and raise Paper Moon's meetings to 5. Their $850 becomes $0. Only their row shows why.
8. **An open form's edits move to another milestone if a second tab finishes the month.** Type 1500 as Packaging's fee, and finish in another tab. The 1500 is now beside Signage. Saving is refused until she chooses, but the message offers "Keep mine" and doesn't say that the row is another milestone's.

## 2027-01-08, a second look, at 6ade833

Two more bugs: scrolling on a touch screen can change her hours, and the table of rates stops at 25 clients. I found no wrong amount and no panic. No code has changed since the review above, so its findings stand.

### What I tried

All of it was in the built page, in Chromium, and mostly where the review above didn't look.

- 200 random months of up to four clients, against a separate model that tries every move and cut. It agreed on 264 single moves, as worded, made and undone, and on 189 shortened months. It also agreed on each client's rates and cost of lateness, at 0% to 100%, and on each calendar month's total.
- Mouse drags, touch, the keyboard, repeated clicks on one spot, and typing the month's hours and then clicking elsewhere.
- Ten languages and regions, with ten ways to write an amount in each, and the turn of the month in time zones at both ends of the day.
- Storage that's blocked, and a tab that was frozen, or left and reached by Back, while another finished the month.
- Sixty months finished with nothing received, 20 milestones of which most share a name, 120 clients, and sorting by each column.
- Dark mode, high contrast and a phone on its side.

### Bug 1: scrolling on a touch screen changes a client's hours

- **Input:** the sample, on a touch screen of 390 by 800. Put a finger on the middle of Northlight Labs' slider, away from its thumb, and swipe straight up to scroll. I used Chromium's emulated touch, and no real phone.
- **Right answer:** the page scrolls, and the plan stays as it was, with 23 h for Northlight and $10,835 for the month. She only scrolled, and each of the six sliders spans two thirds of the screen's width.
- **What it did:** it scrolled, and also cut Northlight to 14 h, which is 5 h short of her promise. The month fell to $9,845, and was saved. There was no notice, and the slider had scrolled out of sight. Undo mends it, but only if she notices before a reload.
- The same swipe took Juniper Coffee from 27 h to 23, with no badge and no change in pay to give it away.

### Bug 2: the table of rates leaves out every client after the 25th

- **Input:** 26 clients who pay by the hour, each with 4 h. One pays $10 an hour, and the rest $100. Adding 20 clients to the sample through the form shows it too.
- **Right answer:** "What an hour really earns" has all 26, or says that there are more and offers a way to them. The form accepts them all, and README.md gives no limit.
- **What it did:** it showed 25 rows, all at $100, with no count, next page or note. The one left out is the $10 client, whom the table is there to expose. Another sort leaves out someone else. The list of clients has all 26.

### For the owner to decide

These go on from the eight above. I saw each one, starting from the sample.

9. **A payment that she said hadn't come starts ticked as received a month later.** Finish March with Fern & Field's $1,080 unticked. In Finish April it's marked late, yet ticked, so confirming drops it from what she's owed. README.md's rule allows this, but it's the payment that's least likely to have come.
10. **Ctrl+Z after shortening the month brings back its length, but not the hours that were cut.** Type 100 as the month's hours, and press Enter, Ctrl+Z and Tab. The month has 160 h again, but pays $8,360 and not $10,835, and Northlight Labs has no hours. The keys undid only the typing. Pressed after leaving the field, they undo it all.
11. **Undo doesn't bring back a deleted month, and changes the plan instead.** Give Otto Cycles an hour more, save the month, delete it and click Undo. The month stays deleted, and Otto's hour goes too. Deleting doesn't ask first, and Restore is offered for only 10 seconds.
12. **In high contrast (forced colors), the strip of hours, the sliders' tracks and the bars of rates are blank.** The figures and controls still show.
