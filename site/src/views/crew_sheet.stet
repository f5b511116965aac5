// A job's roles, with everyone who's held for each and where the job stands with them day by day.
import avatar { Avatar }
import icons { Icon }
import ../clock
import ../dialogs { HoldDraft }
import ../rules/basics { Day }
import ../rules/crew
import ../rules/diary { Spot }
import ../rules/records { Job, Person, Role }
import ../rules/security { standing_in }
import ../store
import ../telling
import ../words
import ./call_mark { CallMark }
import ./marks { HoldFace, hue }
import ./role_controls { RoleMenu }

pub view CrewSheet(job: Job) {
  <section class="card crew-sheet" aria-label="Crew" style.--days={job.days.size}>
    <div class="role-row">
      <div></div>
      <div class="candidate">
        <div></div>
        for day in job.days { <span class="eyebrow">{words.weekday_and_date(day)}</span> }
      </div>
    </div>
    if job.is_outside {
      <div class="role-row">
        <b>"On hold"</b><Candidates job={job} role={none}/><AddHold job={job} role={none}/>
      </div>
    }
    if not job.is_outside and job.roles.is_empty() {
      <p class="empty">"Add the roles that this shoot needs, and then hold people for them."</p>
    }
    for role in job.roles { <RoleRow job={job} role={role}/> }
  </section>
}

view RoleRow(job: Job, role: Role) {
  <div class="role-row" role="group" aria-label={role.name}>
    <div class="role-name">
      <b>{role.name}</b>
      if security.of_role(store.book, job, role, clock.today) is some(standing) {
        <small class="standing" data-standing={standing}>{words.standing(standing)}</small>
      } else {
        <small class="muted">"Not needed"</small>
      }
    </div>
    <Candidates job={job} role={copy role}/>
    <div class="row tools">
      <AddHold job={job} role={role.name}/><RoleMenu job={job} role={role}/>
    </div>
  </div>
}

view AddHold(job: Job, role: Str?) {
  label: Text = if role is some(name) { "Hold someone as {name}" } else { "Hold someone" }

  <button
    class="icon"
    aria-label={label}
    data-tip={label}
    disabled={job.days_from(clock.today).is_empty()}
    on.click={dialogs.open(:new_hold(HoldDraft { job: job.id, role }))}
  >
    <Icon name={icons.user_plus}/>
  </button>
}

view Candidates(job: Job, role: Role?) {
  people = crew.held_by(store.book, job.id, role?.name)

  <div data-hue={hue(job.id)}>
    if people.is_empty() { <p class="muted">"Nobody is on hold yet."</p> }
    for person in people {
      has_news = telling.has_news_of(person.id, job.id)
      <div class="person" class.has-news={has_news}>
        <button
          class="plain candidate"
          aria-label="Hold on {person.name}"
          on.click={dialogs.open(:hold(job.id, person.id))}
        >
          <span class="name"><Avatar name={person.name}/>{person.name}</span>
          for day in job.days {
            <DayCell job={job} role={role} person={person} day={day}/>
          }
        </button>
        if has_news { <CallMark person={person}/> }
      </div>
    }
  </div>
}

view DayCell(job: Job, role: Role?, person: Person, day: Day) {
  line = store.book.line(person.id, day)

  if line.place_of(job.id) is some(place)
      and (role is none or line.holds[place].role == role?.name) {
    standing = standing_in(line, job.id)
    leader = words.job(store.book, line.holds[0].job)
    text: Text = match standing {
      :waiting => "Behind {leader}"
      :blocked => "Booked by {leader}"
      else => words.standing(standing)
    }
    <span class="cell hold" data-standing={standing}>
      <HoldFace
        name={text}
        rank={place + 1}
        standing={standing}
        is_challenging={line.is_challenged_by(job.id)}
      />
    </span>
  } else {
    <small class="cell muted">
      if role?.days_off.has(day) == true { "Not needed" } else { "No hold" }
    </small>
  }
}
