# Crew Holds Book

A production company's register of freelancers, shoots and holds. Crew give first hold to the job that asks first and second hold to the next, and the second may challenge the first to book or release them. This page keeps those lines in order as jobs confirm, move and let people go.

It has no server, and keeps the book in your browser. It's written in Stet, whose pages are experimental.

    stet run --watch    # serves it at http://127.0.0.1:8080
    stet test           # runs the tests, some of them in Chromium
    stet prove          # proves the claims
    stet release        # writes the site to site/dist

## Using it

A first visit opens a sample. "Start your own book" clears it.

- **Board** shows two weeks of everyone's holds, stacked in order, and a countdown for each challenge. Click a hold to book, challenge, give way or release. Click an empty square to add a hold, yours or another company's.
- **Shoots** shows how secure each role is. On a shoot's page, add roles, hold backups, and book its first holds in one step.
- **Move**, on that page, compares three weeks of start dates, and previews the places lost and gained and the fees. **Call off** has the same preview.
- **Crew** is the register, **Fees** has the cancellation fees and their terms, and **Log** says what followed from each change.
- Ctrl+Z or ⌘Z undoes. The ⋮ menu downloads and restores a backup, which is the only copy outside this browser.

## The rules

These are proved, for the code in site/src/rules.

- **Nobody is booked for two jobs on one day.** Only the first hold can be booked.
- **Holds keep an unbroken order.** A new hold joins the back, and no job is in a line twice. A release moves each hold behind it up one place, and giving way swaps a hold with the next.
- **A moved shoot joins the back of the line only on its new days.** On a day that it keeps, the lines don't change, and on a day that it drops, it leaves them. Everyone who was on all its old days follows it. A move pushes no other job back, and books nobody.
- Only the second hold can challenge, and only while the first isn't booked. Challenging again doesn't change a deadline.
- Every hold is on someone in the book, on a day that its job shoots.
- One day's fee follows the terms, is never more than the day rate, and never rises with more notice. A move charges nothing for a day that's kept or wasn't booked.
- On one day, a role is rated by its best hold, and over several, by its worst day.

It's also proved, given Stet's experimental model of a page, that restoring a backup, loading the sample or starting over comes only after a yes.

These are only tested.

- That each canceled booking is charged exactly once, and which new days go to someone who was on part of a shoot. Both are compared with a plain model, on generated histories.
- Which holds and days count toward a role's rating, a shoot's verdict, and whom "Book first holds" chooses.
- That a challenge ends when either side leaves or gives way, and the countdowns.
- That a preview matches its move, that each button does what it says, and all that's drawn.
- Saving, undo, two tabs at once, and refusing a backup that breaks a rule.

## Where the brief was silent

- **A missed deadline releases nobody by itself.** The answer may have come by phone and not be entered yet, so the challenge is marked overdue and one click settles it. It leaves the list once its days are over.
- A role is *secure* if it's booked or has an unchallenged first hold, on every remaining day when it's needed. Several people in one role are alternatives, so two runners are two roles.
- Holds go on waiting behind a booking, and move up if it's canceled.
- To begin with, canceling a booked day costs the whole rate with at most 1 day's notice, and half with at most 7. It uses the rate at booking and the terms at cancellation. Holds are free to release, and other companies' fees aren't tracked.
- In a move, dropped days pair off with new days in order, so someone who was held for one day still is. An extra day goes to those who were on every day. New days are always tentative.
- Calling a shoot off leaves the days that are over.
- If holds were entered in the wrong order, "Give way" mends it.
- Two people can't have the same name. A person, role or job with holds or fees can't be removed.

Browsers don't lock their storage, so if two tabs save within a few milliseconds of each other, one change can be lost. The rules hold either way.

## The code

site/src/rules has no vars or views. Start with line.stet, and go on to diary.stet, move.stet and book.stet. site/src/store.stet saves each change, site/src/views draws the screens, and the page tests are in site/src.

It uses Stet's look, icons, avatar, dialog, toasts, menus, tooltips, shortcuts, combobox, uploads, extra/data_table and extra/undo. These parts were left:

- extra/data_table, for the board and a shoot's crew sheet. They're calendars, with bars that span days or several people under a role, and no columns to sort.
- extra/sortable, since dragging would let any hold jump the line.
- widgets/tabs, since each screen has an address and a plain link.
- widgets/relative_time, which gives one unit where a deadline needs hours and minutes.
