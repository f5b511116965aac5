// The challenges that are waiting for an answer, each with its countdown.
import icons { Icon }
import locale
import ../clock
import ../holds { HeldDays }
import ../rules/basics { JobId }
import ../rules/challenges { Challenge, open_challenges }
import ../store
import ../words
import ./steady_button { SteadyButton }

// With `about`, they're only those in which that job is one of the sides.
pub view ChallengeCards(about: JobId? = none) {
  live open = open_challenges(store.book.diary, clock.today)
    .filter(it => about is none or about == it.holder or about == it.challenger)

  if @open.is_empty() { return }
  <section class="cards" aria-label="Challenges" tabindex="-1">
    for challenge in @open key (challenge.person, challenge.days.first()) {
      <ChallengeCard challenge={challenge}/>
    }
  </section>
}

view ChallengeCard(challenge: Challenge) {
  (person, days) = (challenge.person, challenge.days)
  first = HeldDays { job: challenge.holder, person, days }
  second = HeldDays { job: challenge.challenger, person, days }
  holder = words.job(store.book, first.job)
  is_overdue = challenge.is_overdue(clock.now)

  <article class="card challenge" class.overdue={is_overdue}>
    <div class="row">
      <strong role="timer">
        <Icon name={icons.alarm_clock}/>
        {words.countdown(challenge.deadline, clock.now)}
      </strong>
      <small class="muted end">
        "Due {words.weekday_and_date(clock.day_of(challenge.deadline))}, "
        {locale.moment_time(challenge.deadline)}
      </small>
    </div>
    <p>
      "{words.job(store.book, second.job)} wants "
      <b>{words.person(store.book, person)}</b>
      " on {words.dates(days)}. "
      if is_overdue { "{holder} is out of time." } else { "{holder} must book or release." }
    </p>
    <div class="row">
      <SteadyButton class="small" on.choose={holds.book(first)}>"{holder} books"</SteadyButton>
      <SteadyButton class="small" class.primary={is_overdue} on.choose={holds.release(first)}>
        "{holder} releases"
      </SteadyButton>
      <SteadyButton class="small ghost" on.choose={holds.withdraw(second)}>"Withdraw"</SteadyButton>
    </div>
  </article>
}
