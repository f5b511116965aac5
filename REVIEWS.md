# Reviews

Bugs 1, 2, 3, 5 and 6 have been fixed since, and a fee no longer blocks a merge unless both entries are owed one. On the other points, the owner has chosen to leave the page as it is.

## January 9, 2027, at e7906e5

I read the rules, the claims and the views, and drove the built page in Chromium.

- About 490 random changes through the page's buttons (steps, holds, moves, markings and 34 merges). After each, I checked the lines, the fees and who has a call against a separate model. They all agreed.
- Merges that clash, with Undo, Redo and a reload. Two tabs with a question or a move open, midnight, and full storage.
- Double clicks and double taps, odd rates, terms and deadlines, eight browser languages and a phone's screen.
- Long shoots, and a book of 3,300 jobs and 44,000 days of holds, where no click took much over a second.

### Bugs

Each starts from the sample on Monday, March 1, 2027, unless it says otherwise.

**1. A merge drops the call about a canceled booking, if the shoot has the other entry booked.**

- Input: Field Notes books Priya Raman for Mar 11–13, at $900, and she's marked told. Add P. Raman, a First AD at $1,200. Field Notes holds and books her for the same days, and she's marked told. A merge is refused, since the shoot has both entries, so cancel P. Raman's booking. Her call says that it's canceled. Before telling her, merge P. Raman into Priya Raman.
- Right answer: Priya has a call, from which she learns that the $1,200 booking is gone, or that her rate is $900. The ticket says that a merge must lose no untold news, and $1,200 is the last that she heard.
- What it did: Calls says "Everyone is up to date", and neither the question nor the log mentions the lost call. She expects $3,600, and the book pays $2,700. It's the same if the two bookings are in different roles. README.md's Merging section allows this ("unless the other is booked"), but the ticket's rule has no such exception.

**2. Move freezes the page for a minute at each click, on a long shoot.**

- Input: a book with just one shoot, of 100 weekdays from April 5, as for a season of a series. It has 80 roles, each with one person held on every day. That's 8,000 days of holds, a sixth of what README.md says that a book can hold. Click Move, then the start date April 12, and then April 17 in the calendar.
- Right answer: each click takes a second or two. Making the move itself takes under 1.5 s.
- What it did: Move took about a minute to open, and the click in the calendar took another, with the page frozen. Days are picked one click at a time. With 60 people on 60 days each took 7 s, and with 50 on 40, 2 s.

**3. "Cancel booking" does nothing, and doesn't say so, if another tab has merged that person.**

- Input: add P. Raman, a First AD at $1,200. On Harbor Lights' page, release Priya Raman, and leave the question open. In a second tab, merge Priya Raman into P. Raman. Back in the first, the question still quotes Mar 3–5 and $1,350. Click "Cancel booking".
- Right answer: it asks again about P. Raman, or says that nothing was canceled. README.md says that it asks again if the booking changed while the question was open.
- What it did: the question closed, with no message. The booking stands, and there's no fee and no call, while the fee for canceling it rises as the days come closer.

**4. A replaced book can't always be got back when the question says that it can.**

- Input: "Start an empty book", whose question says "You can undo it until you leave the page, or another tab saves." Say yes, and make 50 changes in that tab, such as to the terms. Then undo as far as it goes.
- Right answer: the old book comes back, or else the question says that Undo has a limit.
- What it did: Undo stopped after 50 steps, at the empty book, and the old one was lost. Neither the page nor README.md gives the limit.

### For the owner to decide

README.md names both of these, and they look deliberate.

- **A fee can block the merge that would show it to be wrong.** Harbor Lights books Tess L for Mar 3–5 at $600 and cancels, and then books Tess Lindqvist for those days. The merge is refused, so the book owes her $900 for days that she works. README.md asks whether a merge should credit that fee.
- **Undo can make the book forget a call that was really made.** Release Rosa from Harbor Lights, mark her told, and undo both. Only the first Undo asks. She's then held again with no call, though the last that she heard is that she's released.

## January 9, 2027, second review, at b91e39c

I drove the built page in Chromium, and looked where the first review hadn't. Its four bugs aren't repeated, and the numbers go on from there.

- The merged person's own call, one person in two roles, and one role shared by two people.
- Backups that are cut short, doubled, empty, reformatted or picked twice, and storage that's blocked, cleared, full or unreadable.
- Names with odd spaces, marks and capitals, far time zones, a deadline in the hour that the clocks skip, and dialogs left open overnight.
- Ctrl+Z inside a dialog, and Enter pressed twice or held down.
- Shoots of up to 120 roles, a register of 1,500 people, and booking, telling and calling off 80 people on 100 days. No click that I timed took over 1.5 s.
- 7,600 random clicks and entries, shared between two tabs as days passed. They made about 280 changes, with no panic and no book that couldn't be read back.

### Bugs

Each starts from the sample on Monday, March 1, 2027, unless it says otherwise.

**5. A merge can drop our first hold to second and leave no call.**

- Input: add A. Okafor, a Cinematographer at $1,400. Field Notes holds her for Mar 11–13, and she's marked told that it has first hold. A merge into Ana Okafor is refused, since Field Notes has both entries. So have Field Notes release Ana Okafor, and then merge. The question says "Field Notes drops to 2nd hold on Ana Okafor, Mar 11–12." Say yes.
- Right answer: Ana has a call, which says that we now have second hold for Mar 11–12. README.md says "A hold of ours that drops back is news too", and first hold is the last that she heard. She does get that call if Ana Okafor's release is marked told beforehand.
- What it did: Calls says "Everyone is up to date". She believes that Field Notes is ahead of Parallax, and the book has it behind. Unlike bug 1, this needs no booking, and it's the merge's own change that goes untold. The ticket's "What either entry was told counts as told" could be read to allow it, since Ana Okafor was once told of a second hold. If so, README.md is wrong.

**6. "Download a backup" gives the sample when the saved book can't be read.**

- Input: cut the last 20 characters off the saved book in the browser's storage, and open the page. Choose ⋮ and "Start an empty book". The question says "Undo won't bring that back, so download it first." Cancel, choose "Download a backup" from the same menu, and then start the empty book.
- Right answer: the file has the saved text, or else the menu refuses and points to the banner's "Download what was saved". The user did as the question said, to keep their only copy.
- What it did: it downloaded the sample, with no message, as crew-holds-2027-03-01.json, which is a real backup's name. Starting over then erased the saved book, which could have been mended by hand.

**7. A Turkish name in capitals gets into the register twice, and can then be booked twice.**

- Input: add Ayşe Yılmaz, and then AYŞE YILMAZ, as a call sheet might have it. Field Notes books the first for Mar 11–13. Record a firm booking of the second by Redwing for Mar 11.
- Right answer: the second name is refused. README.md says that the form refuses a name that someone else has, "whatever its case".
- What it did: it took both names and both bookings, with no warning that a name is listed twice. It also takes "ipek kaya" beside İpek Kaya.

**8. Move's comparison of start dates is blank for a shoot with 57 roles or more.**

- Input: a book with one shoot on Mar 8–9, which has 60 roles with one person held for each. Another company has booked two of them for Mar 15–16. Click Move.
- Right answer: the start dates Mar 14–16 look worse than the rest, as they do with 45 roles. The dialog says "Each block is a role, and green is secure."
- What it did: no start date has any blocks, so all 21 look alike. The count is only in each one's tooltip.

### For the owner to decide

- **A shoot can be "Ready to book" while "Book first holds" is disabled.** On a new shoot for Mar 22–23, hold Marco as Gaffer for the first day and Tess for the second. Both are first holds and neither has a rival, but the button leaves out a shared role and doesn't say why.
- **Changing the currency changes what's owed, and makes no call.** Cancel Priya's Harbor Lights booking, and tell her of the $1,350. Set the currency to GBP. The book now owes her £1,350, and everyone is up to date. The form does say "Sums aren't converted."
- **A wrong date on the device erases open calls for good.** Release Rosa from Harbor Lights, add a person while the device says April 1, and put the date back. Her call is gone, though she was never told. README.md names this.
- **A full book has no way forward.** With 60,000 booked days, nearly all of them over, storage was about full, and past that the page says that it can't save. Old shoots can't be cleared out, as README.md says, so the owner would have to start an empty book and enter the coming holds again.
- **"Cancel booking" is as silent as in bug 3 if another tab has moved the shoot.** The question closes, and Priya is still held, on the new days. One fix may cover both.
- **A long shoot's crew sheet loses its names.** At 1,280 pixels it shows six days. Each role's "Hold someone" button is past the last day, and by then the roles and names have scrolled out of sight.
