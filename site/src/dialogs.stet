// Which dialog is open. Any screen can open one, and the layout draws it.
import ./rules/basics { JobId, PersonId }

pub type Kind =
  | hold(job: JobId, person: PersonId)
  | move(JobId)
  | call_off(JobId)
  | new_job(is_outside: Bool)
  | edit_job(JobId)

pub var current: Kind? = none

pub fn open(kind: Kind) { @current = kind }

pub fn close() { @current = none }
