// Which dialog is open. Any screen can open one, and the layout draws it.
import router
import ./rules/basics { Day, JobId, PersonId }

// What's already known about a new hold, from where it was asked for.
pub data HoldDraft {
  job: JobId? = none,
  person: PersonId? = none,
  role: Text? = none,
  day: Day? = none,
}

pub type Kind =
  | hold(job: JobId, person: PersonId)
  | new_hold(HoldDraft)
  | move(JobId)
  | call_off(JobId)
  | new_job(is_outside: Bool)
  | edit_job(JobId)
  | new_person
  | edit_person(PersonId)
  | merge(from: PersonId)
  | restore

pub var current: Kind? = none

pub fn open(kind: Kind) { @current = kind }

pub fn close() { @current = none }

// A dialog belongs to the screen that opened it, so Back closes it.
task close_on_leaving {
  restart on router.segments()

  close()
}
