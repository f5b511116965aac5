// Draws the dialog that's open, unless what it's about has gone, as when another tab removes it.
import ../dialogs
import ../store
import ./book_menu { RestoreDialog }
import ./hold_dialog { HoldDialog }
import ./hold_form { HoldForm }
import ./job_form { JobForm }
import ./merge_dialog { MergeDialog }
import ./move_dialog { CallOffDialog, MoveDialog }
import ./person_form { PersonForm }

pub view OpenDialog(kind: dialogs.Kind) {
  match kind {
    :hold(job_id, person_id) => {
      job = store.book.jobs.get(job_id) else return
      person = store.book.people.get(person_id) else return
      <HoldDialog key={(job_id, person_id)} job={job} person={person}/>
    }
    :new_hold(draft) => <HoldForm key={(draft.job, draft.person)} draft={draft}/>
    :new_person => <PersonForm key={0} person={none}/>
    :edit_person(id) => if store.book.people.get(id) is some(person) {
      <PersonForm key={id} person={person}/>
    }
    :merge(from) => <MergeDialog key={from} from={from}/>
    :new_job(is_outside) => <JobForm key={is_outside} job={none} is_outside={is_outside}/>
    :edit_job(id) => if store.book.jobs.get(id) is some(job) {
      <JobForm key={id} job={job} is_outside={job.is_outside}/>
    }
    :restore => <RestoreDialog/>
    :move(id) => if store.book.jobs.get(id) is some(job) { <MoveDialog key={id} job={job}/> }
    :call_off(id) => if store.book.jobs.get(id) is some(job) { <CallOffDialog job={job}/> }
  }
}
