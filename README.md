# Crew Holds Book

This page is a production company's register of freelancers, shoots and holds. A *hold* is a tentative booking. Film crew give first hold to the job that asks first and second hold to the next, and the second may *challenge* the first to book or release them by a deadline. The page keeps those holds in order as jobs confirm, move and let people go. It also works out the cancellation fees, and whom you have to call.

It has no server, and keeps the book in your browser. It's written in Stet, whose pages are experimental.

    stet run --watch    # serves it at http://127.0.0.1:8080
    stet test           # runs the tests, some of them in Chromium
    stet prove          # proves the claims
    stet release        # writes the site to site/dist

## Try moving a shoot

A first visit opens a sample, whose dates are counted from today. If you've used the page before, choose "Load the sample" from the ⋮ menu, which replaces your book.

1. Click **Shoots**, and then **Harbor Lights**. It shoots for three days, starting the day after tomorrow, and has "4 of 6 roles secure".
2. Click **Move**. Along the top are three weeks of start dates. Click the fourth, which makes the shoot a day later.
3. Read the preview. Harbor Lights gives up its first day with five people, so another company, Redwing, moves up to first hold on Ana and Kofi. On its new last day it's only second for Marco and Rosa, which leaves "3 of 6 roles secure". Ana and Priya were booked, so the fees are $700.00 and $450.00, or $1,150.00 in all.
4. Click **Move to these days**, and then **Calls**. Each of the five has a message to copy. Ana's says that we've canceled her booking for the first day, that we have first hold on her for the new one, and that we owe her $700.00.
5. Click **Told** on Ana's call. For the other four, click **Told everyone** and then **Mark them told**. The page says "Everyone is up to date."

When you're ready, "Start your own book" clears the sample.

## The screens

- **Board** shows two weeks of everyone's holds, stacked in order, and counts down each challenge. Click a hold to book, challenge, give way or release. Click an empty square to add a hold, whether it's yours or another company's.
- **Shoots** shows how secure each role is. On a shoot's page you can add roles, hold backups on its crew sheet, book its first holds in one step, move it or call it off.
- **Calls** says whom to call, and what to say.
- **Crew** is the register. To merge two entries for one person, edit the one that should go, click "Merge into…" and pick the one to keep.
- **Fees** has the cancellation fees and their terms, and **Log** says what followed from each change.
- Ctrl+Z or ⌘Z undoes a change, and the ⋮ menu downloads or restores a backup.

## The rules

Each subject first gives the rules that are proved, and then those that are only tested. [How they're checked](#how-the-rules-are-checked) says how far each kind reaches.

A *line* is the jobs that want one person on one day, in order. A *step* is holding, booking, releasing, challenging, withdrawing a challenge or giving way. Two entries for one person count as two people until they're merged.

### Holds

These are proved.

- **Nobody is booked for two jobs on one day.** Only the first hold can be booked, and the others go on waiting behind it.
- **Holds keep an unbroken order.** A new hold joins the back, and no job is in a line twice. Releasing a hold or a booking moves each hold behind it up one place. Giving way swaps a hold with the next, which is how you mend a wrong order.
- Only the second hold can challenge, and only while the first isn't booked. Whatever other jobs do, the deadline stands until one of the two leaves or gives way, the first books, or the second withdraws.
- A step that isn't allowed changes no line.
- Every hold is on someone in the book, on a day that its job shoots, and if the shoot is ours, in a role that it lists.
- A step or a move changes no person's details, no terms and no other job's days or roles.

It's only tested that a missed deadline releases nobody, since the answer may have come by phone. The challenge is marked overdue, and one click settles it. It leaves the list once its days are over.

### Moves

These are proved.

- **A moved shoot joins the back of the line only on its new days.** It leaves the lines on the days that it drops, and those on the days that it keeps don't change. A move pushes no other job back, and books nobody.
- The dropped days pair off with the new days in order, and people follow to the days that replace theirs, in the same role. An extra day goes to those who were on every day, in their first day's role. So everyone who was on the whole shoot follows it, but someone whose only day gets no replacement doesn't.
- A shoot keeps its roles. A role's day off stays on a day that's kept, or goes to the day that replaces it. No other day off is given, so an extra day needs every role.
- **A role that's needed on a day to come is still needed after a move,** unless the shoot has no days to come. If it would have none left, it's needed on the shoot's last day, even one that's kept.
- A shoot's *gaps* are just the days to come on which a role is needed and has nobody held.

These are only tested.

- The preview matches the move, and shows the places lost and gained, the fees and the gaps. Calling a shoot off has the same preview, and leaves the days that are over.
- On a long shoot or in a large book, the start dates' figures fill in one by one, and you can pick any date meanwhile. No figure is shown from before the days, the book or the date changed.

### Fees

These are proved.

- When a release or a move cancels a booking of ours, each day's fee is charged exactly once. Nothing else is charged, so holds are free to release, and other companies' fees aren't tracked.
- A fee follows the rate at booking and the terms at cancellation. Notice runs from when the cancellation is entered, and not from when it's told. A fee is never more than the day rate, and never rises with more notice.
- **A shoot owes at most one fee for one person and day, and none while it has them booked that day.** Booking them again credits the fee in full, and canceling again is charged afresh.
- **No fee disappears or changes its amount.** Only its own shoot's booking credits it, and no later step, move, edit or merge takes the credit back.
- A book from before there were credits gets one for each fee whose shoot now has that person booked that day, or was later charged again for that day. A newer book gets none.

These are only tested.

- To begin with, a canceled day costs the whole rate with at most 1 day's notice, and half with at most 7.
- A credited fee stays on Fees with its amount, marked "Credited", and counts in no sum.

### People, roles and ratings

These are proved.

- Other than by a merge, a person or a job can be removed only if it has no holds, no fees and no untold news. A role can be removed only if it has no holds. Editing people, jobs and roles changes no hold.
- On one day a role is rated by its best hold, so several people in one role are alternatives, and two runners need two roles. Overall it's rated by its worst day. Its days off don't count, and nor do days that are over, until all of them are.
- A role is *secure* if it has a booking or an unchallenged first hold on each day that counts. A shoot is "Ready to book" or "Fully booked" only if every role is secure.
- "Book first holds" offers only first holds, on days that aren't over, where the role is needed and nobody is booked for it yet.

These are only tested.

- "Book first holds" offers everyone whom it should, and never two people for one role.
- The form refuses a name that someone else has, whatever its case, spacing or invisible marks. A saved book or a backup that has a name twice still opens, with a warning on every screen.
- A known role keeps its spelling, so typing "gaffer" gives Gaffer. Editing a person can respell their role only if no other person or shoot has it, and it isn't a built-in suggestion.
- Lists of people to pick from go by name, but for a hold in a given role, those who usually have that role come first.

### Calls

For each person, day and shoot of ours, the book knows what they were last told. That covers our hold's place and role, our booking's role and rate, our own challenge's deadline, and the fee that we owe.

These are proved.

- **Their *news* is exactly the difference between that and what the book says,** whatever caused it. On a day that's over, only the fee is news. There's none about another company's job.
- **Only marking someone told changes what they were told,** except in a merge, and except that all but the fee is forgotten once a day is over. A marking leaves that person no news, and changes no line, fee, person or job, and nobody else's news.
- Each point that a call makes about a day and a shoot is true, and is new to them unless a merge left them unsure. A lost booking is always called canceled. No change is left out, but for the end of a challenge when the call says that we're no longer waiting.

These are only tested.

- Everyone who has news has one open call. Calls are ordered by the earliest day that has news, and then by name.
- A message greets someone by their whole name, and goes shoot by shoot, with the soonest news first. It loses no point and repeats none, and leaves out the steps between. So a booking that was canceled and made again, at another rate or in another role, is told as just the new booking. It never names an outside job, another company or another freelancer.
- "Told" closes one call, and covers just what was on the screen. The log keeps the messages.
- The board marks everyone who has news, and a crew sheet marks those who have news of that shoot. The Calls link counts the calls, and a shoot's page counts those who have yet to hear about it, including any whom it has let go. Neither count is shown at 0.
- The sample, and a book or backup from before there were calls, open with everyone told.

### Merges

These are proved.

- The kept entry keeps its name, usual role and rate, and takes the other's phone or email if it has none. The other leaves the register.
- **A merge loses no hold, booking, challenge or fee, and makes none.** Each goes across with the same role, rate, deadline and amount, including other companies' and those of days that are over.
- It credits just those fees that a shoot owes one entry for a day when it has the other booked, even if that day is over.
- Where both entries are held on one day, the two lines are joined, each in its own order. The kept entry's goes first, unless the other has a booking or a challenge. So a hold can drop back, which is news if it's ours.
- **A merge loses no untold news.** What either entry was told counts as told, and two calls become one. For each day and shoot, a hold, booking or deadline is news if neither was told of it, or if either was told of one that's no longer so. The fee is news unless it equals the sum of those that the two were told of.
- Someone is *unsure* if their entries were told of different holds, bookings or deadlines for one shoot and day. Having been told of no hold, or of no challenge, doesn't count as different. Their call says all of where they now stand, with any challenge of ours, and stays open until they're told or the day is over.
- **A merge changes no other person's details, holds, fees or news,** and no job or terms.
- A merge is refused, and changes nothing, just if on some day one job holds or has booked both entries, each entry has a booking or a challenge, or a shoot owes both a fee. Days that are over count too.

These are only tested.

- A refusal says which days and jobs are in the way.
- The question counts the days and fees that go across, and lists each hold that drops back. If there's a credit, it and the log say how much, and how much is still owed from both entries.
- A merge uses the details that are saved, and not what's typed in the form. It's one entry in the log and one step of Undo.
- Nobody who may believe in a hold, a booking or a deadline that isn't so is left without a call, even by later changes.

### Questions and saving

These are proved, given Stet's experimental model of a page.

- Restoring a backup, loading the sample or starting over comes only after a yes.
- Before every save, the page looks for another tab's changes and for a new date.
- Every save comes after a yes to some question, or after a check has allowed it.

These are only tested.

- If midnight has passed or another tab has saved, and the screen doesn't show it yet, that check refuses a change once, so that you can look it over. A form keeps what you typed, and its other fields follow what's saved.
- Four changes ask first, and ask again if their subject changes while the question is open. For canceling a booking that's the name, the days or the fee, for "Book first holds" the choice, for a merge anything that it said, and for "Told everyone" the news. So the fees that are charged are the last that were shown.
- A yes changes nothing, and says so, if the merge can no longer go ahead, or if nothing is left of that booking, the first holds or the calls.
- Undo asks before it takes back a marking, and says who was told. It asks at no other time, and Redo never does.
- If a save fails, the changes stay on the screen and can be downloaded, and the browser asks before you leave. If another tab saves meanwhile, this one saves nothing more until it's reloaded.
- If the saved book can't be read, the sample is shown and can't be changed. "Download a backup" then gives the saved text as it is, which is only replaced after a yes.
- A job's dates in lists and headings, the board's heading, a merge's refusal, and a message's days and deadlines give the year unless all their days are in this one. Across New Year they give both. A single day's label has no year, and nor does a date in any other sentence. A deadline is in your own time zone.

Some rules are checked at run time instead. A job's days have to be in order, with none twice. A saved book or a backup is refused if it double-books someone, has a job in a line twice, has a hold or a fee that doesn't fit its people, jobs, days and roles, or has news that isn't for one of its people about a shoot of ours.

## Limits

- Undo goes back 50 steps, even after the book is replaced.
- Undo, restoring and starting over put back a whole book. So despite the rules above, they can drop a fee or a credit, or forget a call that was really made.
- The log keeps the last 500 changes.
- A backup is the only copy outside this browser, and a browser that's killed can lose its last minute.
- The browser's storage has no lock, so if two tabs make changes within about 5 ms, one can be lost.
- It holds about 5 MB, or some 50,000 days of holds, and old shoots can't be cleared out. What people were told is only saved where it differs from the book, at about 70 to 150 bytes for each day of news.
- News that has canceled out, or whose day is over, is dropped at the next change. It doesn't come back if the device's date is then put back.
- A Turkish name and its capitals can count as two names, because of the dotted and dotless i.
- Move's blocks don't show for 57 roles or more, though each date's tooltip has the count.
- "Book first holds" leaves out a role that two people share, even on a shoot that's "Ready to book".
- A new currency converts nothing, and makes no call.

## How the rules are checked

The proofs cover site/src/rules, up to the functions that the page calls. They don't say that the page passes the right job, days, rate or date, or draws the answer. The claims and the code share a few short lookups (`Diary.at`, `Book.line`, `shoots_on`, `is_ours`, `has_room_for`, `Line.can_merge`, and a merge's `has`, `twin` and `place_for`), so only the tests would catch a slip in one.

Generated histories compare the book with a plain model, which has four jobs and three people. They cover every step, moves, roles and their days off, raises, new terms, rebooked days, merges and days that are over. Along the way they check the news, the points of each message, the list of challenges, the board's bars, the previews, "Book first holds", and each count of days and sum of money. They also check that every book reads back from what's saved, and that an old one gets its credits with nothing else changed.

Everything else is tested by examples, including each button, all that's drawn, the example above, full storage and two tabs at once. The tests only rule out a Move that takes minutes. By hand, on 80 people and 100 days, each click took about a second or less.

## The code

- site/src/rules has no vars or views. Start with line.stet, and go on to diary.stet, move.stet and book.stet, whose methods are in book/. For calls, read news.stet and points.stet, and for merges, merge.stet.
- In site/src, store.stet saves each change, and asking.stet asks before one. holds.stet, telling.stet and merging.stet are what a coordinator can do, call_words.stet words the messages, and views/ draws the screens.
- The page tests are in site/src, and what they share is in helpers/. The plain model is rules/model.tests, and rules/histories.tests plays events on both it and the book.

The page uses Stet's look, icons, avatar, dialog, toasts, menus, tooltips, shortcuts, combobox, uploads, extra/data_table and extra/undo. It leaves these parts.

- extra/data_table doesn't suit the board or a crew sheet. They're calendars, with bars that span days or several people under a role, and no columns to sort.
- extra/sortable would let any hold be dragged to the front of its line.
- The combobox's SearchableSelect tells options apart by their labels, which two entries in a merge may share. Add hold picks people from a plain list too.
- widgets/tabs isn't needed, since each screen has an address and a plain link.
- widgets/relative_time gives one unit, where a deadline needs hours and minutes.
