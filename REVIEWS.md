# Reviews

## 2027-01-08, at 5bb64ba

One bug, in the stress test's wording. I found no wrong amount and no panic.

### What I tried

All of it was in the page, in Chromium.

- 208 random months, in runs of up to three joined by Finish, with blocks, carried hours, zero fees, ties and a leap year. A separate model agreed on the pay, next hours, the month's true rate, the best month, both costs of each loss, the payments and what carried over.
- The form: decimal commas, odd blocks and names, a refused entry that's then corrected, a change in how a client pays, and milestones removed and added.
- Double clicks, 122 Undos in a row, seven deletions in a row, two tabs editing and finishing, storage that's really full, and a window 320 wide.
- The highest price for 744 h, at 99% and a year late. With 24 clients, the stress test opened in about 4 seconds.

### Bug: the stress test says that no paid work fits, when some does

- **Input:** an 8 h month, with no meetings or promises. Ash pays $100 an hour, offers 8 h and has 8. Bell pays $50 an hour in blocks of 8, offers 8 h and has none. Open the stress test, which loses Ash.
- **Right answer:** the cost is $400, and Bell's work fits all 8 h, though the last 7 add no more pay. The ticket and README.md both say that work in a billed block is paid work. Given those 8 h, Bell shows on the planner as "8 h paid".
- **What it did:** the cost is right, but it says "No paid work fits the other 7 h". She's told that Bell has no paid work for 7 hours that Bell is paying for.
- On the sample, give Otto Cycles blocks of 4. Losing Harbor Bank says "No paid work fits the other 9 h", though Otto has one more paid hour on offer.

### For the owner to decide

Each of these could hurt her, but the rules allow it or name it as a gap. I saw each one. They start from the sample unless they give a month, and March stands for whichever month is open.

1. **Looking at an old month can lose the current one.** Finish March, change April, open "March 2027 (finished)" and reload. April is gone, with her changes and her ticks. Only Undo kept it, and the notice doesn't say that a reload ends Undo.
2. **With storage nearly full, finishing can keep April and lose March.** With room for 900 more characters, the plan is saved and the finished copy isn't. She's warned only afterwards, and a reload leaves no March.
3. **Changing how a client pays drops their carried hours, without a word.** Slide Harbor Bank to 38 h and finish, so that 10 h carry over. Change them to $120 an hour, with 50 h available. All 50 h of work are billed, at $6,000, though March's fee bought 10 of them.
4. **The arrow to the next month still bills Logo and Cover again,** and carries no payment. Nothing beside it says that she may want Finish.
5. **A monthly fee's blocks are counted from the month's first hour,** so an invoice can be for part of a block. With blocks of 3, Harbor Bank's 41st hour of work bills 2 h, which is README.md's open question. Carried hours do the same to a fee whose own hours are whole blocks. Give them blocks of 8, slide them to 41 h and finish. March's 33 h of work began the fifth block, yet 7 h carry over, and April's first extra hour bills 1 h and not 8.
6. **Suggestions give no value to work that would pay next month.** In a 20 h month, Birch has all 20, unpromised, toward a 40 h milestone of $4,000. Ash offers 20 h at $10. The page suggests moving all 20 to Ash for "+$200", and doesn't mention the milestone.
7. **In a full month, an edit can undo a milestone with no notice.** Slide Otto Cycles to 27 h and Northlight Labs to 24, and raise Paper Moon's meetings to 5. Their $850 becomes $0. Only their row shows why.
8. **An open form's edits move to another milestone if a second tab finishes the month.** Type 1500 as Packaging's fee, and finish in another tab. The 1500 is now beside Signage. Saving is refused until she chooses, but the message offers "Keep mine" and doesn't say that the row is another milestone's.
