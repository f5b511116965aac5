// Every job, with how secure each of our own is.
import icons { Icon }
import ../clock
import ../dialogs
import ../rules/crew
import ../rules/records { Job }
import ../rules/security
import ../store
import ../words
import ./layout { Layout }
import ./marks { Meter, VerdictBadge, hue }

view Shoots() at "/shoots" in Layout {
  live jobs = store.book.jobs.values().sorted_by(job => job.days)
  live coming = crew.coming_jobs(store.book, clock.today)
  live ours = @coming.filter(job => not job.is_outside)

  <title>"Shoots · Crew Holds Book"</title>
  <header class="heading">
    <h1>"Shoots"</h1>
    <div class="row end">
      <button class="ghost" on.click={dialogs.open(:new_job(true))}>"New outside job"</button>
      <button class="primary" on.click={dialogs.open(:new_job(false))}>
        <Icon name={icons.plus}/>"New shoot"
      </button>
    </div>
  </header>
  if @ours.is_empty() { <p class="card empty">"No shoots are coming up."</p> }
  <div class="cards">
    for job in @ours { <ShootCard job={job}/> }
  </div>
  <JobList title="Other companies' jobs" jobs={@coming.filter(job => job.is_outside)}/>
  <JobList
    title="Wrapped or called off"
    jobs={@jobs.filter(job => job.days_from(clock.today).is_empty()).reversed()}
  />
}

view ShootCard(job: Job) {
  found = security.security(store.book, job, clock.today)

  <article class="card shoot" data-hue={hue(job.id)}>
    <div class="row">
      <h2><a href="/shoots/{Int(job.id)}">{job.title}</a></h2>
      <VerdictBadge verdict={found.verdict()}/>
    </div>
    <p class="muted">{words.about_job(job, clock.today)}</p>
    <Meter security={found}/>
    <ul class="roles">
      for role in job.roles {
        standing = security.of_role(store.book, job, role, clock.today) else continue
        <li>
          "{role.name} "
          <span class="standing" data-standing={standing}>{words.standing(standing)}</span>
        </li>
      }
    </ul>
  </article>
}

view JobList(title: Str, jobs: [Job]) {
  if jobs.is_empty() { return }
  <section class="card" aria-label={title}>
    <h2>{title}</h2>
    <ul class="list">
      for job in jobs {
        <li>
          <div>
            <a href="/shoots/{Int(job.id)}">{job.name()}</a>
            <small>{words.about_job(job, clock.today)}</small>
          </div>
          <small class="muted wide-only">
            {crew.held_by(store.book, job.id, none).map(person => person.name).join(", ")}
          </small>
        </li>
      }
    </ul>
  </section>
}
