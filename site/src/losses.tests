// Two tabs work on one book while storage fills and empties, and nobody's work may go missing.
// Each piece of work is a new role on Harbor Lights, named for the tab that added it.
import random
import test_tabs { BrowserTab, css, open_tab }
import ./helpers/cast { harbor }
import ./helpers/reading { saved_book }

with test_tabs

type Move = add | undo | redo | add_while_full | undo_while_full | reload

const moves: List<Move> = [
  :add, :add, :add, :undo, :redo, :add_while_full, :undo_while_full, :reload,
]

fn Move.play(self, tab: BrowserTab, role: Str) {
  tab.set_storage_full(self is :add_while_full | :undo_while_full)
  match self {
    :add | :add_while_full => {
      tab.type("Role to fill", role)
      tab.click("Add role")
    }
    :undo | :undo_while_full => if tab.is_enabled("Undo") { tab.click("Undo") }
    :redo => if tab.is_enabled("Redo") { tab.click("Redo") }
    :reload => tab.reload()
  }

  tab.set_storage_full(false)
}

fn saved_roles(tab: BrowserTab) -> List<Text> {
  saved_book(tab).book.jobs[harbor].roles.map(role => role.name)
}

fn shown_roles(tab: BrowserTab) -> List<Text> { tab.texts(css(".role-name b")) }

test "what's been saved stays, unless the tab that made it takes it back" {
  set_time_limit(120s)
  tabs = [open_tab("/shoots/1"), open_tab("/shoots/1")]
  tabs[0].click("Harbor Lights books")
  tabs[0].reload()
  var rng = random.new(each(0..6)), undone = List<Text>()
  for turn in 0..16 {
    (side, move) = (rng.below(2), moves[rng.below(moves.size)])
    (tab, role) = (tabs[side], "Tab {side}, turn {turn}")
    (was_saved, was_shown) = (saved_roles(tab), shown_roles(tab))
    move.play(tab, role)
    (saved, shown) = (saved_roles(tab), shown_roles(tab))
    if move is :add | :add_while_full { expect shown == was_shown + [role] }
    if move is :undo | :undo_while_full {
      undone.append(was_shown.filter(it => it.starts_with("Tab {side}") and not shown.has(it)))
    }

    expect was_saved.filter(it => not saved.has(it) and not undone.has(it)) == []
    expect shown == saved or tab.is_visible("Download them now")
  }
}
