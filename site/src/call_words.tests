import messages
import time
import ./rules/basics { Cents }
import ./rules/diary { Spot }
import ./rules/fixtures { ana, harbor, monday, small_book }
import ./rules/news { Facts, Topic }

with Intl = messages.English {}

// What Ana is told of Harbor, for changes on these days, which are counted from March 1, 2027.
fn said(changes: [(Int, Facts, Facts)]) -> Text {
  news = changes.map(((offset, was, now)) => {
    News {
      topic: Topic { job: harbor, spot: Spot { person: ana, day: monday + offset } },
      was,
      now,
    }
  })

  text = message(small_book(), "Ana", news, monday).replace("\u{202f}", " ")
  text.strip_prefix("Hi Ana,\n\nHere's the latest on Harbor. ") else panic("it greets her")
}

fn held(rank: Int, role: Str = "Gaffer") -> Facts { Facts { tie: :held(rank, role) } }

fn booked(rate: Cents) -> Facts { Facts { tie: :booked("Gaffer", rate) } }

fn owed(fee: Cents) -> Facts { Facts { fee } }

fn challenging(until: Str) -> Facts { Facts { ..held(2), deadline: time.parse(until) } }

test "days with the same news are joined, however it came about" {
  expect said([(3, held(2), held(1)), (0, Facts {}, held(1)), (1, held(1, role: "Grip"), held(1))])
    == "We now have first hold on you as Gaffer for Mar 1–2, Mar 4."
  expect said([(0, held(1), held(3)), (1, held(1), held(12))])
    == "We now have third hold on you as Gaffer for Mar 1. We now have 12th hold on you as Gaffer for Mar 2."
}

test "a released hold isn't a canceled booking, and a booking at a new rate is neither" {
  expect said([(0, held(1), Facts {}), (1, booked(600_00), Facts {})])
    == "We've released our hold on you for Mar 1. We've canceled your booking for Mar 2."
  expect said([(0, booked(600_00), booked(650_50))])
    == "You're now booked as Gaffer at $650.50 a day for Mar 1."
}

test "a challenge's end is only mentioned while we're still waiting" {
  known = challenging("2027-03-02T09:00:00Z")
  expect said([(4, known, challenging("2027-03-03T17:30:00Z"))])
    == "Our challenge for Mar 5 has a new deadline of 5:30 PM UTC on Mar 3."
  expect said([(4, known, held(3))])
    == "We now have third hold on you as Gaffer for Mar 5. Our challenge for Mar 5 has ended."
  expect not said([(4, known, each(held(1), booked(600_00), Facts {}))]).contains("challenge")
}

test "new fees and credits are summed apart, and a changed fee gives its new amount" {
  expect said([
    (0, owed(0), owed(600_00)), (1, owed(0), owed(300_00)), (2, owed(100_00), owed(0)),
    (3, owed(50_00), owed(0)), (4, owed(300_00), owed(700_00)),
  ])
    == "We owe you a cancellation fee of $900.00 for Mar 1–2. "
      + "The cancellation fee of $150.00 for Mar 3–4 is credited, so we no longer owe it. "
      + "Your cancellation fee for Mar 5 is now $700.00."
  expect said([(0, owed(300_00), owed(600_00)), (1, owed(200_00), owed(600_00))])
    == "Your cancellation fee for Mar 1–2 is now $600.00 a day, or $1,200.00 in all."
}

test "days and deadlines give the year unless they're in this one" {
  expect said([(305, held(1), Facts {}), (306, held(1), Facts {})])
    == "We've released our hold on you for Dec 31, 2027 – Jan 1, 2028."
  expect said([(310, held(2), challenging("2028-01-02T09:00:00Z"))])
    == "We're challenging for Jan 5, 2028, so please ask the job ahead of us to book or release you by 9:00 AM UTC on Jan 2, 2028."
}
