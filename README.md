# Crew Holds Book

A production company's register of freelancers, shoots and holds. Crew give first hold to the job that asks first and second hold to the next, and the second may challenge the first to book or release them. This page keeps those lines in order as jobs confirm, move and let people go.

It has no server, and keeps the book in your browser. It's written in Stet, whose pages are experimental.

    stet run --watch    # serves it at http://127.0.0.1:8080
    stet test           # runs the tests, some of them in Chromium
    stet prove          # proves the claims
    stet release        # writes the site to site/dist

## Using it

A first visit opens a sample. "Start your own book" clears it.

- **Board** shows two weeks of everyone's holds, stacked in order, and a countdown for each challenge. Click a hold to book, challenge, give way or release. Click an empty square to add a hold, yours or another company's.
- **Shoots** shows how secure each role is. On a shoot's page, add roles, hold backups, and book its first holds in one step.
- **Move**, on that page, compares three weeks of start dates, and previews the places lost and gained, the fees, and each role that would have nobody held. On a long shoot or in a large book, the start dates' figures fill in one by one, and any date can be picked meanwhile. **Call off** has the same preview.
- **Calls** says whom to call, with a message to copy for each, and its link counts them.
- **Crew** is the register, where two entries for one person can be merged. **Fees** has the cancellation fees and their terms, and **Log** says what followed from each change.
- Ctrl+Z or ⌘Z undoes. The ⋮ menu downloads and restores a backup, which is the only copy outside this browser.

## Calls

- **What's news.** For each person, day and shoot of ours, the book knows what they were last told about our hold (its place and role) or booking (its role and rate), our own challenge and its deadline, and the fee that we owe. They have one open call while any of that differs from the book, whatever caused it. On a day that's over, only the fee is news.
- Calls are ordered by the earliest day that has news, and then by name. A message says what has changed, shoot by shoot, without the steps between, and never names an outside job, another company or another freelancer.
- **Told** closes one call, and covers just what was on the screen. **Told everyone** asks first, and again if the news has changed meanwhile. The log keeps the messages. Undo asks before it takes a marking back, and says who was told.
- The board marks everyone who has news, and a crew sheet those who have news of that shoot. A shoot's page counts those who have yet to hear about it, including any whom it has let go.
- A person with an open call can't be removed, and nor can a shoot that has news in one.
- The sample, and a book or backup from before there were calls, open with everyone told. Fees run from when a cancellation is entered, and not from when it's told.

## Merging

- **Merge into…**, on the form that edits a person, picks the entry to keep. That keeps its name, usual role and rate, and takes the other's phone or email if it has none. The entry that was being edited leaves the register.
- Its holds, bookings, challenges and fees all go across as they are, including other companies' and those of days that are over. Nothing is charged.
- **Where a shoot owes one entry a fee and has the other booked that day,** the fee is credited, as by a rebooking, even if the day is over. The question and the log then say how much is credited, and how much that person is still owed, from both entries.
- What either entry was told counts as told, and two open calls become one. A hold of ours that drops back is news.
- **Where the two were last told of different holds, bookings or deadlines** for one shoot and day, the book can't know which is believed. So that person has a call that says where they now stand, with any challenge of ours, and it stays open until they're told or the day is over. Having been told of no hold, or of no challenge, doesn't count as different.
- It asks first, and again if what it said has changed meanwhile. It uses the details that are saved, and not what's been typed in the form. It's one entry in the log and one step of Undo.
- **Where both entries are held on one day,** the two lines are joined, each in its own order. The kept entry's goes first, unless the other has a booking or a challenge. The question lists each hold that drops back, and "Give way" mends the order afterward.
- **A merge is refused if it would break one of the rules below,** and says which days and jobs are in the way. That's when, on one day, even one that's over:
  - one job holds or has booked both entries
  - each entry has a booking or a challenge
  - a shoot owes both a fee.

## The rules

These are proved, for the code in site/src/rules, up to the functions that the page calls. A *line* is the jobs that want one person on one day, in order. A *step* is holding, booking, releasing, challenging, withdrawing a challenge or giving way. Two entries for one person count as two people until they're merged.

Holds and moves:

- **Nobody is booked for two jobs on one day.** Only the first hold can be booked.
- **Holds keep an unbroken order.** A new hold joins the back, and no job is in a line twice. A release moves each hold behind it up one place, and giving way swaps a hold with the next.
- **A moved shoot joins the back of the line only on its new days.** On a day that it keeps, the lines don't change, and on a day that it drops, it leaves them. A move pushes no other job back, and books nobody.
- Everyone who was on all of a moved shoot's days follows it. Someone who was on part of it follows to just the days that replace theirs, and nobody follows in a role that they didn't have with that job.
- A step that isn't allowed changes no line.
- Only the second hold can challenge, and only while the first isn't booked. The deadline then stands, whatever any other job does, until one of the two leaves or gives way, the first books, or the second withdraws.
- Every hold is on someone in the book, on a day that its job shoots, and if the shoot is ours, in a role that it lists.

Fees:

- The fee for one cancellation of one day follows the terms, is never more than the day rate, and never rises with more notice.
- When a release or a move cancels a booking of ours, that fee is charged exactly once. Nothing else is charged.
- **A shoot owes at most one fee for one person and day, and none while it has them booked that day.** Booking them for that day again credits the fee in full.
- **No fee disappears or changes its amount, and only that shoot's booking credits it,** whether it's a rebooking or one that a merge brings across. No later step, move, edit or merge takes a credit back.
- A book from before credits gets one for each fee whose shoot now has that person booked on that day, or was later charged again for that person and day. A newer book's fees need no such mending, and get none.

People, roles and ratings:

- Other than by a merge, a person or a job can be removed only if it has no holds, no fees and no news untold, and a role only if it has no holds. Editing people, jobs and roles changes no hold.
- A step or a move changes no person's details, no terms and no other job's days or roles. A move keeps a shoot's roles, and gives no day off to a role that had none.
- **A role that's still needed before a move is still needed after it,** unless no days are left to come. "Still needed" means on a day that isn't over.
- In a move, a role's day off stays on a day that's kept, or goes to the day that replaces it. A new day that replaces none needs every role. If that would leave a role that's still needed with no day to come, it's needed on the shoot's last day, even one that's kept, unless that day is over.
- A shoot's gaps, which a move's preview lists, are just the days to come on which a role is needed and has nobody held.
- On one day, a role is rated by its best hold in that role, and overall by its worst day. Its days off don't count, and nor do days that are over, until all of them are. A shoot is "Ready to book" or "Fully booked" only if every role has a booking or an unchallenged first hold on each day that counts.
- "Book first holds" offers only first holds, on days that aren't over, where the role is needed and nobody is booked for it yet.

Calls:

- **The news is exactly the difference between what each person was last told and what the book says** of our holds, bookings and challenges on days that aren't over, and of our fees. There's none about another company's job.
- **Only marking someone told changes what they were told,** except that the holds, bookings and challenges of days that are over get forgotten, and that a merge joins what its two entries were told. A marking leaves that person no news, and changes no line, fee, person or job, and nobody else's news.
- For one person, day and shoot, each point that a call makes is true, and it's new to them unless they were told different things under two entries. Then they hear all of where they stand. No change is left out, but for the end of a challenge when the call says that we're no longer waiting, and a lost booking is always called canceled. Joining those points into a message is only tested.

Merges:

- **A merge loses no hold, booking, challenge or fee.** Each is the kept entry's, with the same role, rate, deadline and amount, and there are no new ones. It credits just the fees whose shoot now has that person booked that day. A hold can drop back in line on a day when both entries are held. The kept entry's details only gain a missing phone or email.
- **A merge loses no untold news.** For each day and shoot:
  - There's news if either entry was last told of a hold, a booking or a deadline that's no longer so. Where they were told of different ones, there's news until that person is marked told or the day is over.
  - A hold, booking or deadline that neither entry was told of is still news.
  - The fee is news unless it equals the sum of the fees that the two were told of.
- **A merge changes no other person's details, holds, fees or news,** and no job or terms.
- Two entries in the book are refused a merge in just the cases under Merging, and a refusal changes nothing. Which reason is given is only tested.

Three more are proved, given Stet's experimental model of a page.

- Restoring a backup, loading the sample or starting over comes only after a yes.
- Before every save, the page looks for another tab's changes and a new date. That it finds them is only tested.
- Every save comes after a yes to some question, or after a check has allowed it. That the check refuses when the screen is out of date, or the saved book can't be read, is only tested.

The proofs stop at the views and handlers, so they don't say that the page passes the right job, days, rate or date, or draws the answer. Undo, restoring and starting over put back a whole book, with whatever fees and calls it had. So despite the rules above, they can drop a fee or forget a call that was really made. A few one-line lookups (`Diary.at`, `Book.line`, `shoots_on`, `is_ours`, `has_room_for`, `Line.can_merge`, and a merge's `has`, `twin` and `place_for`) are shared by the claims and the code, so only the tests would catch a slip in one.

These are only tested, against a plain model on generated histories. The model has four jobs and three people, and covers every step, moves, roles, raises, new terms, rebooked days, merges and days that are over.

- That "Book first holds" offers everyone whom it should, and never two people for one role.
- Adding and removing roles, and setting their days off.
- The list of challenges, the board's bars, each count of days, each sum of money and that it leaves out credited fees, and that a preview matches its move.
- That a message's points are joined by day and shoot with none lost or said twice, and its sums of fees and credits.
- That nobody who may believe in a hold, a booking or a deadline that isn't so is left without a call, by a merge or by the changes after it.
- That every book reads back from what's saved, and that an old one gets its credits as it's read, with nothing else changed.

These are only tested, by examples.

- That each button does what it says, the countdowns, the log, the years in dates, the spelling of roles, and all that's drawn.
- That canceling a booking and "Book first holds" ask again if the days, the fee or the choice changed while the question was open, and that the fees charged are the last that were shown.
- That a yes changes nothing, and says so, if none of the booking that it was asked about is left, or no first hold or call is.
- That the start dates show no figure from before the days, the book or the date changed. The tests only rule out a Move that takes minutes. By hand, on 80 people and 100 days, each click took about a second or less.
- The wording and order of the calls, their counts and marks, and that the sample and older books open with none.
- That "Told" covers just what was shown, that "Told everyone" asks again if the news changed, that Undo asks about a marking and nothing else, and that old news gives up its room.
- A merge's question, with its count of days, its sums and the holds that drop back, and that it's asked again or refused if another tab gets in the way.
- Saving, what a backup holds, undo, full storage, two tabs at once, two forms open on one record, and a tab that missed another's change.

These are checked at run time.

- A saved book or a backup is refused as it's read if it double-books someone, has a job in a line twice, or has a hold or a fee that doesn't fit its people, jobs, days and roles, or news that isn't for one of its people about a shoot of ours.
- A job's days are in order, with none twice.
- The form refuses a name that someone else has, whatever its case, spacing or invisible marks. A saved book or a backup that has a name twice is still opened, with a warning on every screen.

## Where the brief was silent

- **A missed deadline releases nobody by itself.** The answer may have come by phone and not be entered yet, so the challenge is marked overdue and one click settles it. It leaves the list once its days are over.
- A role is *secure* if it's booked or has an unchallenged first hold, on every remaining day when it's needed. Several people in one role are alternatives, so two runners are two roles.
- Holds go on waiting behind a booking, and move up if it's canceled.
- To begin with, canceling a booked day costs the whole rate with at most 1 day's notice, and half with at most 7. It uses the rate at booking and the terms at cancellation. Holds are free to release, and other companies' fees aren't tracked.
- A credited fee stays on Fees with its amount, marked "Credited", and counts in no sum. Only Undo takes a credit back. Canceling again is charged afresh, by the terms and notice at that time.
- In a move, dropped days pair off with new days in order, so someone who was held for one day still is, unless the shoot has fewer new days than it dropped. An extra day goes to those who were on every day, in their first day's role. New days are always tentative.
- Calling a shoot off leaves the days that are over.
- If holds were entered in the wrong order, "Give way" mends it.
- A role that's already known keeps its spelling, so typing "gaffer" gives Gaffer. Editing a person can respell their role only if no other person and no shoot has it, and it isn't one of the built-in suggestions.
- A job's dates, in lists and headings, and the board's heading give the year unless all their days are in this one, and both years across New Year. A single day's label, or a date within a sentence that isn't a call's, has none.
- A person or job with holds or fees can't be removed, and nor can a role with holds.
- A message greets someone by their whole name, and gives its shoots with the soonest news first. Its days and deadlines give the year as a job's dates do, and a deadline is in the coordinator's time zone.
- A booking that was canceled and made again at another rate, or in another role, is told as just the new booking.
- The count beside Calls, and the one on a shoot's page, aren't shown when they're 0. Redo marks people told again without asking.

## Saving

- The book is in the browser's plain storage, which has no lock, so of two changes that two tabs make within about 5 ms, one can be lost. A browser that's killed can lose its last minute. It holds about 5 MB, or some 50,000 days of holds, and old shoots can't be cleared out.
- What people were told is only saved where it differs from the book, at about 70 to 150 bytes for each day of news. News that has canceled out or whose day is over is dropped at the next change, and doesn't come back if the device's date is then put back.
- If midnight has passed or another tab has saved, and the screen doesn't show it yet, a change is refused once, so that it can be looked over. A form keeps what was typed, and its other fields follow what's saved.
- If a save fails, the changes stay on the screen and can be downloaded, and the browser asks before the page is left. If another tab saves meanwhile, this one saves nothing more until it's reloaded.
- If the saved book can't be read, the sample is shown and can't be changed. "Download a backup" then gives the saved text as it is, which is only replaced after a yes.

## The code

site/src/rules has no vars or views. Start with line.stet, and go on to diary.stet, move.stet and book.stet. For calls, read news.stet and points.stet, and then call_words.stet and telling.stet in site/src. For merges, read merge.stet, and then merging.stet there. site/src/store.stet saves each change, site/src/views draws the screens, and the page tests are in site/src. The plain model is rules/model.tests, which histories.tests, rebooking.tests, duplicates.tests, figures.tests and news.tests compare with the book.

It uses Stet's look, icons, avatar, dialog, toasts, menus, tooltips, shortcuts, combobox, uploads, extra/data_table and extra/undo. These parts were left:

- extra/data_table, for the board and a shoot's crew sheet. They're calendars, with bars that span days or several people under a role, and no columns to sort.
- extra/sortable, since dragging would let any hold jump the line.
- The combobox's SearchableSelect, for the entry to keep in a merge. It tells options apart by their labels, which two entries for one person may share, and Add hold picks people from a plain list too.
- widgets/tabs, since each screen has an address and a plain link.
- widgets/relative_time, which gives one unit where a deadline needs hours and minutes.
