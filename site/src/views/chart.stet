// The wall chart. Each person has a row, in which the holds are stacked in their order.
import avatar { Avatar }
import locale
import time { Date }
import ../clock
import ../dialogs { HoldDraft }
import ../rules/basics { Day }
import ../rules/records { Person }
import ../rules/security { Standing, security }
import ../rules/timeline { Bar, Stretch, Strip }
import ../store
import ../telling
import ../words
import ./call_mark { CallMark }
import ./marks { HoldFace, hue }

pub view Chart(window: Stretch, people: [Person]) {
  <section class="chart" aria-label="Holds by day" style.--days={window.length}>
    <div class="chart-row days">
      <div class="who"></div>
      <div class="track">
        for day in window.days() {
          <div class="day" class.today={day == clock.today}>
            <small>{words.weekday(day)}</small>
            <b>"{Date.from_day_number(day).day}"</b>
          </div>
        }
      </div>
    </div>
    <div class="chart-row shoots">
      <div class="who"><span class="eyebrow">"Our shoots"</span></div>
      <div class="track">
        for strip in timeline.strips(store.book, window) key (strip.job, strip.over.first) {
          <ShootStrip strip={strip} window={window}/>
        }
      </div>
    </div>
    for person in by_role(people) {
      <PersonRow person={person} window={window}/>
    }
  </section>
}

// People who could stand in for each other are drawn together.
fn by_role(take people: List<Person>) -> List<Person> {
  locale.sort_by(edit people, person => "{person.role} {person.name}")
  people
}

fn is_weekend(day: Day) -> Bool { Date.from_day_number(day).weekday() >= 6 }

view ShootStrip(strip: Strip, window: Stretch) {
  job = store.book.jobs.get(strip.job) else return
  found = security(store.book, job, clock.today)
  secure = "{found.secure_count()} of {found.standings.size} secure"

  <a
    href="/shoots/{Int(job.id)}"
    class="strip"
    data-hue={hue(job.id)}
    data-tip="{job.title}: {secure}"
    style.grid-row={strip.lane}
    style.grid-column="{strip.over.first - window.first + 1} / span {strip.over.length}"
  >
    <b>{job.title}</b>
    <small>{secure}</small>
  </a>
}

view PersonRow(person: Person, window: Stretch) {
  <div class="chart-row" role="group" aria-label={person.name}>
    <div class="who">
      <Avatar name={person.name} class="wide-only"/>
      <div><b>{person.name}</b><small>{person.role}</small></div>
      if telling.news_for.has(person.id) { <CallMark person={person}/> }
    </div>
    <div class="track">
      <div class="cells">
        for day in window.days() {
          // The keyboard has "Add hold", which saves it a stop on every square.
          <button
            class="plain"
            class.weekend={is_weekend(day)}
            tabindex="-1"
            aria-label="Hold {person.name} on {words.date(day)}"
            disabled={day < clock.today}
            on.click={start_hold(person, day)}
          ></button>
        }
      </div>
      for bar in timeline.bars(store.book, person.id, window) key (bar.job, bar.over.first) {
        <HoldBar bar={bar} person={person} window={window}/>
      }
    </div>
  </div>
}

// The likely job is a shoot of ours that day which doesn't have this person yet.
fn start_hold(person: Person, day: Day) {
  line = store.book.line(person.id, day)
  jobs = store.book.jobs.values()
  job = jobs.first_where(it => not it.is_outside and it.days.has(day) and not line.has(it.id))?.id
  dialogs.open(:new_hold(HoldDraft { job, person: person.id, day }))
}

view HoldBar(bar: Bar, person: Person, window: Stretch) {
  name = words.job(store.book, bar.job)
  place = words.place(if bar.standing is :booked { :booked } else { :held(bar.rank) })
  label = "{name}: {place} on {person.name}, {words.dates(bar.over.days())}"

  <button
    class="plain hold"
    on.click={dialogs.open(:hold(bar.job, person.id))}
    aria-label={label}
    data-tip={label}
    data-hue={hue(bar.job)}
    data-standing={bar.standing}
    style.grid-row={bar.rank}
    style.grid-column="{bar.over.first - window.first + 1} / span {bar.over.length}"
  >
    <HoldFace
      name={if bar.over.length == 1 { words.short_name(name) } else { name }}
      rank={bar.rank}
      standing={bar.standing}
      is_challenging={bar.is_challenging}
    />
  </button>
}

pub view Legend() {
  <ul class="legend" aria-label="Key" data-hue="1">
    for standing in Standing.all.reversed() if standing is not :unfilled {
      rank = if standing is :waiting | :blocked { 2 } else { 1 }
      <li class="hold" data-standing={standing}>
        <HoldFace name={words.standing(standing)} rank={rank} standing={standing}/>
      </li>
    }
    <li class="hold" data-hue="0"><HoldFace name="Another company" rank={1} standing={:first}/></li>
  </ul>
}
