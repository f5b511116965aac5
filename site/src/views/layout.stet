// The frame around every screen.
import icons { Icon }
import router
import widgets/dialog
import widgets/shortcuts { Command }
import widgets/toasts
import widgets/tooltips
import ../dialogs
import ../store
import ../telling
import ./book_menu { BookMenu, BookNotice }
import ./open_dialog { OpenDialog }

type Shortcut = undo | redo

const commands = [
  Command { id: Shortcut.undo, label: "Undo", keys: "mod+z" },
  Command { id: Shortcut.redo, label: "Redo", keys: "mod+shift+z" },
]

pub view Layout(children: view()) {
  live section = router.segments().first() else ""
  var keys = shortcuts.Listener()

  <div
    class="shell"
    on.keydown={match @keys.press(event, commands) else return {
      :undo => store.undo_change()
      :redo => store.redo_change()
    }}
  >
    <header class="masthead">
      <a class="brand" href="/"><Icon name={icons.clapperboard}/>"Crew Holds Book"</a>
      <nav>
        <a href="/" aria-current={if @section == "" { "page" }}>
          <Icon name={icons.chart_gantt}/>"Board"
        </a>
        <a href="/shoots" aria-current={if @section == "shoots" { "page" }}>
          <Icon name={icons.video}/>"Shoots"
        </a>
        <a href="/calls" aria-current={if @section == "calls" { "page" }}>
          <Icon name={icons.phone}/>"Calls"
          if telling.news_for.size > 0 {
            " "<span class="badge">"{telling.news_for.size}"</span>
          }
        </a>
        <a href="/crew" aria-current={if @section == "crew" { "page" }}>
          <Icon name={icons.users}/>"Crew"
        </a>
        <a href="/fees" aria-current={if @section == "fees" { "page" }}>
          <Icon name={icons.receipt}/>"Fees"
        </a>
        <a href="/log" aria-current={if @section == "log" { "page" }}>
          <Icon name={icons.scroll_text}/>"Log"
        </a>
      </nav>
      <div class="row tools">
        <button
          class="icon ghost"
          aria-label="Undo"
          data-tip="Undo"
          disabled={not store.can_undo}
          on.click={store.undo_change()}
        >
          <Icon name={icons.undo_2}/>
        </button>
        <button
          class="icon ghost"
          aria-label="Redo"
          data-tip="Redo"
          disabled={not store.can_redo}
          on.click={store.redo_change()}
        >
          <Icon name={icons.redo_2}/>
        </button>
        <BookMenu/>
      </div>
    </header>
    <main><BookNotice/>children()</main>
    if dialogs.current is some(kind) { <OpenDialog kind={kind}/> }
    <dialog.ConfirmDialog/>
    <toasts.ToastList/>
    <tooltips.Tooltips/>
  </div>
}
