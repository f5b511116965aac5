// Moving a job or calling it off. Nothing changes until the last button is pressed.
import ../clock
import ../dialogs
import ../rules/basics { Day }
import ../rules/records { Job, in_order }
import ../store
import ../words
import ./day_picker { DayPicker }
import ./marks { hue }
import ./modal { Modal }
import ./move_preview { MovePreview }
import ./start_dates { StartDates }

fn move(job: Job, days: [Day], summary: Str) {
  if store.change(summary, it => it.move_job(job.id, days, clock.today)) { dialogs.close() }
}

pub view MoveDialog(job: Job) {
  var days: List<Day> = job.days
  live is_changed = in_order(@days) != job.days

  <Modal title="Move {job.name()}" subtitle={words.about_job(job, clock.today)} is_wide={true}>
    <div class="mover" data-hue={hue(job.id)}>
      <StartDates job={job} days={edit @days}/>
      <DayPicker picked={edit @days} current={job.days}/>
      if @is_changed {
        <MovePreview job={job} days={@days}/>
      } else {
        <p class="empty">
          "Pick new days to see which places in line would be lost, and what it would cost."
        </p>
      }
    </div>
    <footer>
      <button on.click={dialogs.close()}>"Cancel"</button>
      <button
        class="primary"
        disabled={not @is_changed or @days.is_empty()}
        on.click={move(job, @days, "{job.name()} moved to {words.dates(@days)}")}
      >
        "Move to these days"
      </button>
    </footer>
  </Modal>
}

// Days that are over have been worked, so the job keeps those.
pub view CallOffDialog(job: Job) {
  live worked = job.days.filter(day => day < clock.today)

  <Modal title="Call off {job.name()}?" subtitle={words.about_job(job, clock.today)} is_wide={true}>
    <MovePreview job={job} days={@worked}/>
    <footer>
      <button on.click={dialogs.close()}>"Keep it"</button>
      <button class="danger" on.click={move(job, @worked, "{job.name()} was called off")}>
        "Call off and release everyone"
      </button>
    </footer>
  </Modal>
}
