// One job's page.
import icons { Icon }
import ../clock
import ../dialogs
import ../holds
import ../rules/basics { JobId }
import ../rules/crew
import ../rules/records { Job }
import ../rules/security { security }
import ../store
import ../telling
import ../words
import ./challenge_cards { ChallengeCards }
import ./crew_sheet { CrewSheet }
import ./layout { Layout }
import ./marks { Meter, VerdictBadge, hue }
import ./role_controls { NewRole }

view Shoot(id: Int) at "/shoots/{id}" in Layout {
  if store.book.jobs.get(JobId(id)) is some(job) {
    <title>"{job.name()} · Crew Holds Book"</title>
    <Heading job={job}/>
    <YetToHear job={job.id}/>
    if not job.is_outside { <Summary job={job}/> }
    <ChallengeCards about={job.id}/>
    if not job.days.is_empty() { <CrewSheet job={job}/> }
    if not job.days.is_empty() and not job.is_outside { <NewRole key={id} job={job}/> }
  } else {
    <p class="card empty">"That shoot isn't in the book."<a href="/shoots">"See all shoots"</a></p>
  }
}

view Heading(job: Job) {
  <header class="heading" data-hue={hue(job.id)}>
    <hgroup>
      <h1>{job.name()}</h1>
      <p>{words.about_job(job, clock.today)}</p>
    </hgroup>
    <div class="row end">
      <button class="ghost" on.click={dialogs.open(:edit_job(job.id))}>
        <Icon name={icons.pencil}/>"Edit"
      </button>
      if not job.days_from(clock.today).is_empty() {
        <button class="ghost" on.click={dialogs.open(:call_off(job.id))}>
          <Icon name={icons.ban}/>"Call off"
        </button>
      }
      <button
        disabled={crew.ready_to_book(store.book, job, clock.today).is_empty()}
        hidden={job.is_outside}
        on.click={holds.book_crew(job)}
      >
        <Icon name={icons.check_check}/>"Book first holds"
      </button>
      <button class="primary" on.click={dialogs.open(:move(job.id))}>
        <Icon name={icons.calendar_range}/>"Move"
      </button>
    </div>
  </header>
}

view YetToHear(job: JobId) {
  count = telling.yet_to_hear(job)

  if count == 0 { return }
  <p class="alert warning yet-to-hear">
    <span>
      "{count.with_noun("person has", "people have")} yet to hear about this shoot. "
      <a href="/calls">"See the calls"</a>
    </span>
  </p>
}

view Summary(job: Job) {
  found = security(store.book, job, clock.today)

  <section class="card summary" aria-label="Summary">
    if not job.days.is_empty() {
      <div>
        <VerdictBadge verdict={found.verdict()}/>
        <Meter security={found}/>
      </div>
    }
    <dl>
      <Sum label="Booked pay" cents={crew.booked_pay(store.book, job.id)}/>
      <Sum
        label="To call off today"
        cents={crew.cost_to_call_off(store.book, job.id, clock.today)}
      />
      <Sum label="Fees so far" cents={crew.fees_so_far(store.book, job.id)}/>
    </dl>
  </section>
}

view Sum(label: Str, cents: Int) {
  <div>
    <dt class="eyebrow">{label}</dt><dd class="figure">{words.money(store.book, cents)}</dd>
  </div>
}
