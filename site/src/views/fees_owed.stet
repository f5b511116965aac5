// The cancellation fees that have been run up, and the terms that set them.
import fields
import locale
import time { Date }
import extra/data_table { DataTable, column }
import ../rules/fees { Currency, Fee, Notice, Percent, Terms }
import ../store
import ../words
import ./drafts { follow }
import ./layout { Layout }

data Row {
  number: Int,
  person: Text,
  shoot: Text,
  day: Date,
  canceled: Date,
  amount: Int,
  is_credited: Bool,
}

Row is fields.Fields

fn row_for(number: Int, fee: Fee) -> Row {
  Row {
    number,
    person: words.person(store.book, fee.spot.person),
    shoot: words.job(store.book, fee.job),
    day: Date.from_day_number(fee.spot.day),
    canceled: Date.from_day_number(fee.canceled_on),
    amount: fee.amount,
    is_credited: fee.is_credited,
  }
}

view FeesOwed() at "/fees" in Layout {
  live rows = List.filled_by(store.book.fees.size, i => row_for(i, store.book.fees[i])).reversed()
  live columns = [
    column("person", "Person"),
    column("shoot", "Shoot", filter: true),
    column("day", "Booked for"),
    column("canceled", "Canceled on"),
    column("amount", "Fee", searchable: false),
  ]
  live table = data_table.table(@rows, row => "{row.number}", @columns)

  <title>"Fees · Crew Holds Book"</title>
  <header class="heading">
    <h1>"Cancellation fees"</h1>
    <p class="figure end">"{words.money(store.book, fees.total(store.book.fees))} in all"</p>
  </header>
  <div class="card">
    <DataTable table={@table} label="Fees" empty="No cancellation has cost anything yet.">
      view cell(row, field) {
        match field {
          "day" => "{locale.date(row.day)}"
          "canceled" => "{locale.date(row.canceled)}"
          "amount" => <span class.muted={row.is_credited}>
            if row.is_credited { <span class="badge">"Credited"</span>" " }
            {words.money(store.book, row.amount)}
          </span>
          else => "{@table.cell_text(row, field)}"
        }
      }
    </DataTable>
  </div>
  <TermsForm saved={store.book.terms}/>
}

view TermsForm(saved: Terms) {
  var full_within: Notice = saved.full_within
  var part_within: Notice = saved.part_within
  var part_percent: Percent = saved.part_percent
  var currency = saved.currency
  var seen = saved
  live terms = Terms {
    full_within: @full_within,
    part_within: @part_within,
    part_percent: @part_percent,
    currency: @currency,
  }

  task follow_saved_terms {
    restart on saved

    was = replace(edit @seen, saved)
    follow(edit @full_within, was.full_within, saved.full_within)
    follow(edit @part_within, was.part_within, saved.part_within)
    follow(edit @part_percent, was.part_percent, saved.part_percent)
    follow(edit @currency, was.currency, saved.currency)
  }

  <form
    class="card terms"
    on.submit={store.change("The terms were changed", it => it.terms = @terms)}
  >
    <hgroup>
      <h2>"Terms"</h2>
      <p>
        "Releasing a tentative hold is always free. New terms apply to every later cancellation."
      </p>
    </hgroup>
    <div class="columns">
      <label>
        "Whole day rate, with at most"
        <span class="input">
          <input
            aria-label="Notice for the whole rate"
            inputmode="numeric"
            value={edit @full_within}
          />
          <span>"days' notice"</span>
        </span>
      </label>
      <label>
        "Part of it, with at most"
        <span class="input">
          <input aria-label="Notice for a part" inputmode="numeric" value={edit @part_within}/>
          <span>"days' notice"</span>
        </span>
      </label>
      <label>
        "That part is"
        <span class="input">
          <input aria-label="Percentage" inputmode="numeric" value={edit @part_percent}/>
          <span>"%"</span>
        </span>
      </label>
      <label>
        "Currency"
        <select aria-label="Currency" value={edit @currency}>
          for choice in Currency.all {
            <option value={choice.name}>{choice.name.upper_ascii()}</option>
          }
        </select>
        <small>"Sums aren't converted."</small>
      </label>
    </div>
    <footer><button class="primary" disabled={@terms == saved}>"Save terms"</button></footer>
  </form>
}
