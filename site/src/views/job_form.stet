// Adds one of our shoots or another company's job, or renames or removes one.
import router
import unicode
import ../clock
import ../dialogs
import ../names
import ../rules/basics { Day, JobId }
import ../rules/records { Job }
import ../store
import ../telling
import ./day_picker { DayPicker }
import ./drafts { follow }
import ./modal { FormFooter, Modal }
import ./name_field { NameField }

pub view JobForm(job: Job?, is_outside: Bool) {
  var title: Text = job?.title else ""
  var company: Text = job?.company else ""
  var days = List<Day>()
  var was_sent = false
  var seen = copy job
  live companies = names.companies(store.book, is_outside)
  live name: Text = unicode.trim(if is_outside { @company } else { @title })
  live problem: Text? = if @name.is_empty() {
    if is_outside { "Say which company it is." } else { "Give the shoot a title." }
  } else if job is none and @days.is_empty() {
    "Pick at least one day."
  } else {
    none
  }

  task follow_saved_job {
    restart on job

    (some(was), some(now)) = (replace(edit @seen, copy job), job) else return
    follow(edit @title, was.title, now.title)
    follow(edit @company, was.company, now.company)
  }

  fn save() {
    @was_sent = true
    if @problem is not none { return }
    (new_title, new_company) = (unicode.trim(@title), unicode.trim(@company))
    var added: JobId? = none
    is_done = if job is some(edited) {
      store.change("{@name} was edited", it => it.rename_job(edited.id, new_title, new_company))
    } else {
      store.change(
        "{@name} was added",
        it => added = it.add_job(new_title, new_company, @days, is_outside),
      )
    }

    if added is some(id) { router.push("/shoots/{Int(id)}") }
    if is_done { dialogs.close() }
  }

  <Modal title="{if job is none { "New" } else { "Edit" }} {if is_outside { "outside job" } else { "shoot" }}">
    <form on.submit={save()}>
      if is_outside {
        <NameField label="Company" text={edit @company} known={@companies}/>
        <label>"Job, if you know it" <input value={edit @title}/></label>
      } else {
        <label>"Title" <input autofocus value={edit @title}/></label>
        <NameField label="Client" text={edit @company} known={@companies}/>
      }
      if job is none { <DayPicker picked={edit @days}/> }
      if job is some(saved) and telling.yet_to_hear(saved.id) > 0 {
        <p class="muted">"This shoot can't be removed while an open call has news of it."</p>
      }
      <FormFooter submit="Save" problem={if @was_sent { @problem } else { none }}>
        if job is some(saved) and store.book.can_remove_job(saved.id, clock.today) {
          <button type="button" class="ghost danger" on.click={remove(saved)}>"Remove"</button>
        }
      </FormFooter>
    </form>
  </Modal>
}

fn remove(job: Job) {
  if not store.change("{job.name()} was removed", it => it.remove_job(job.id, clock.today)) {
    return
  }

  dialogs.close()
  router.push("/shoots")
}
