// Leads the way through an empty book, until it has a hold.
import icons { Icon }
import ../dialogs
import ../store

pub view FirstSteps(on.add_hold) {
  live has_people = store.book.people.size > 0
  live has_jobs = store.book.jobs.size > 0

  if store.book.diary.lines.size > 0 { return }
  <section class="columns" aria-label="First steps">
    <Step title="1. List your crew" is_done={@has_people}>
      <p class="muted">"Each freelancer gets a row on this board."</p>
      <button on.click={dialogs.open(:new_person)}>"Add person"</button>
    </Step>
    <Step title="2. Plan a shoot" is_done={@has_jobs}>
      <p class="muted">"Give it days, and the roles that it needs."</p>
      <button on.click={dialogs.open(:new_job(false))}>"New shoot"</button>
    </Step>
    <Step title="3. Get in line" is_done={false}>
      <p class="muted">"Whoever asks first gets first hold."</p>
      <button disabled={not @has_people} on.click={on.add_hold()}>"Place a first hold"</button>
    </Step>
  </section>
}

view Step(title: Str, is_done: Bool, children: view()) {
  <div class="card stack">
    <h2 class="row">
      {title} if is_done { <Icon name={icons.circle_check} class="success"/> }
    </h2>
    children()
  </div>
}
