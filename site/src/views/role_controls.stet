// Adding a role to a shoot, choosing its days and removing it.
import icons { Icon }
import widgets/menus
import ../names
import ../rules/basics { Day }
import ../rules/records { Job, Role }
import ../store
import ../words
import ./name_field { NameField }

pub view NewRole(job: Job) {
  var typed = ""
  live name = names.as_known(@typed, names.roles(store.book))
  live is_taken = job.roles.any(role => names.are_same(role.name, @name))

  fn add() {
    summary = "{job.title} needs a new role: {@name}"
    if store.change(summary, it => it.add_role(job.id, @name)) { @typed = "" }
  }

  <form class="new-role" on.submit={add()}>
    <NameField
      label="Role to fill"
      text={edit @typed}
      known={names.roles(store.book).filter(it => job.role(it) is none)}
    />
    <button disabled={@name.is_empty() or @is_taken}>"Add role"</button>
    if @is_taken {
      <small class="muted">"That role is listed already. For a second one, try “{@name} 2”."</small>
    }
  </form>
}

pub view RoleMenu(job: Job, role: Role) {
  fn toggle(day: Day) {
    is_needed = role.days_off.has(day)
    summary = "{job.title} {if is_needed { "needs" } else { "doesn't need" }} its {role.name} on {words.date(day)}"
    store.change(summary, it => it.set_needed(job.id, role.name, day, is_needed))
  }

  fn remove() {
    store.change("{job.title} dropped a role: {role.name}", it => it.remove_role(job.id, role.name))
  }

  <menus.Menu class="icon ghost" aria-label="Options for {role.name}">
    view label() { <Icon name={icons.ellipsis}/> }
    for day in job.days {
      <menus.CheckboxItem checked={not role.days_off.has(day)} on.click={toggle(day)}>
        "Needed on {words.date(day)}"
      </menus.CheckboxItem>
    }
    if store.book.can_remove_role(job.id, role.name) {
      <menus.MenuItem on.click={remove()}>"Remove role"</menus.MenuItem>
    }
  </menus.Menu>
}
