# Reviews

## January 9, 2027, at e7906e5

I read the rules, the claims and the views, and drove the built page in Chromium.

- About 490 random changes through the page's buttons (steps, holds, moves, markings and 34 merges). After each, I checked the lines, the fees and who has a call against a separate model. They all agreed.
- Merges that clash, with Undo, Redo and a reload. Two tabs with a question or a move open, midnight, and full storage.
- Double clicks and double taps, odd rates, terms and deadlines, eight browser languages and a phone's screen.
- Long shoots, and a book of 3,300 jobs and 44,000 days of holds, where no click took much over a second.

### Bugs

Each starts from the sample on Monday, March 1, 2027, unless it says otherwise.

**1. A merge drops the call about a canceled booking, if the shoot has the other entry booked.**

- Input: Field Notes books Priya Raman for Mar 11–13, at $900, and she's marked told. Add P. Raman, a First AD at $1,200. Field Notes holds and books her for the same days, and she's marked told. A merge is refused, since the shoot has both entries, so cancel P. Raman's booking. Her call says that it's canceled. Before telling her, merge P. Raman into Priya Raman.
- Right answer: Priya has a call, from which she learns that the $1,200 booking is gone, or that her rate is $900. The ticket says that a merge must lose no untold news, and $1,200 is the last that she heard.
- What it did: Calls says "Everyone is up to date", and neither the question nor the log mentions the lost call. She expects $3,600, and the book pays $2,700. It's the same if the two bookings are in different roles. README.md's Merging section allows this ("unless the other is booked"), but the ticket's rule has no such exception.

**2. Move freezes the page for a minute at each click, on a long shoot.**

- Input: a book with just one shoot, of 100 weekdays from April 5, as for a season of a series. It has 80 roles, each with one person held on every day. That's 8,000 days of holds, a sixth of what README.md says that a book can hold. Click Move, then the start date April 12, and then April 17 in the calendar.
- Right answer: each click takes a second or two. Making the move itself takes under 1.5 s.
- What it did: Move took about a minute to open, and the click in the calendar took another, with the page frozen. Days are picked one click at a time. With 60 people on 60 days each took 7 s, and with 50 on 40, 2 s.

**3. "Cancel booking" does nothing, and doesn't say so, if another tab has merged that person.**

- Input: add P. Raman, a First AD at $1,200. On Harbor Lights' page, release Priya Raman, and leave the question open. In a second tab, merge Priya Raman into P. Raman. Back in the first, the question still quotes Mar 3–5 and $1,350. Click "Cancel booking".
- Right answer: it asks again about P. Raman, or says that nothing was canceled. README.md says that it asks again if the booking changed while the question was open.
- What it did: the question closed, with no message. The booking stands, and there's no fee and no call, while the fee for canceling it rises as the days come closer.

**4. A replaced book can't always be got back when the question says that it can.**

- Input: "Start an empty book", whose question says "You can undo it until you leave the page, or another tab saves." Say yes, and make 50 changes in that tab, such as to the terms. Then undo as far as it goes.
- Right answer: the old book comes back, or else the question says that Undo has a limit.
- What it did: Undo stopped after 50 steps, at the empty book, and the old one was lost. Neither the page nor README.md gives the limit.

### For the owner to decide

README.md names both of these, and they look deliberate.

- **A fee can block the merge that would show it to be wrong.** Harbor Lights books Tess L for Mar 3–5 at $600 and cancels, and then books Tess Lindqvist for those days. The merge is refused, so the book owes her $900 for days that she works. README.md asks whether a merge should credit that fee.
- **Undo can make the book forget a call that was really made.** Release Rosa from Harbor Lights, mark her told, and undo both. Only the first Undo asks. She's then held again with no call, though the last that she heard is that she's released.
