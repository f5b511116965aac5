// What's read back from a saved book, whether it was saved before fees could be credited or since.
import json
import ./rules/histories { after_each_event }
import ./rules/rebooking { fickle_history }
import ./store { Saved }

fn as_saved_before_credits(text: Str) -> Text {
  text.replace(`,"is_credited":true`, "").replace(`,"is_credited":false`, "")
}

test "an old fee is credited just if its day is booked now, or was charged again" (seed: Int) {
  after_each_event(fickle_history(seed), pair => {
    text = json.encode(Saved { book: pair.book })
    opened = json.decode_saved<Saved>(as_saved_before_credits(text)).book
    expect as_saved_before_credits(json.encode(Saved { book: opened }))
      == as_saved_before_credits(text)
    for i, fee in opened.fees {
      is_booked = pair.book.diary.at(fee.spot).hold_of(fee.job)?.booked_rate is not none
      was_charged_again = opened.fees[i + 1..].any(it => (it.job, it.spot) == (fee.job, fee.spot))
      expect fee.is_credited == (is_booked or was_charged_again)
    }
  })
}

// A fee whose new booking was canceled for free would be owed again if credits were worked out.
test "a book that's saved now reads back with just the credits that it had" (seed: Int) {
  after_each_event(fickle_history(seed), pair => {
    expect json.try_decode<Saved>(json.encode(Saved { book: pair.book }))?.book == pair.book
  })
}
