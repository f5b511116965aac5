// The screens. Each one names its own address.
import calls { CallError }
import widgets/dialog
import ./store
import ./views/board
import ./views/call_list
import ./views/fees_owed
import ./views/layout { Layout }
import ./views/log
import ./views/people
import ./views/shoot
import ./views/shoots

// The whole book is never replaced without a yes.
claim before store.replace_all(_) { dialog.confirm returned true }

// Nor is one that can't be read, which any save would replace with the sample that stands in for
// it.
claim before store.save(_) {
  store.may_change returned true or dialog.confirm returned true
}

// Nothing is saved without first reading what another tab may have saved.
claim before store.save(_) { store.catch_up called }
claim never uses Storage.set except [store.save]

view NotFound(error: CallError) at else in Layout {
  <title>"Not found · Crew Holds Book"</title>
  <div class="empty">
    <h1>{error.message}</h1>
    <a href="/">"Back to the board"</a>
  </div>
}
