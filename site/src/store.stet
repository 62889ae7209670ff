// The page's state, which is one notebook that the browser keeps.
import storage
import extra/undo
import widgets/toasts
import ./rules/notebook { Notebook }
import ./rules/notebook_file { has_too_many_ids, is_well_formed, salvage_notebook }
import ./rules/sample { drowned_bell }

var history = undo.History<Notebook>.new(max_steps: 100)

// Undoing after another tab has saved would erase that tab's work.
live saved = storage.slot(
  "notebook",
  Notebook.of(drowned_bell()),
  from_text: salvage_notebook,
  on.outside_change: @history.clear(),
)

pub live book = @saved.value
pub live saga = @book.saga
pub live is_unreadable = @saved.is_unreadable
pub live can_go_back = @history.can_undo()
pub live can_go_forward = @history.can_redo()

// Takes in a save that another tab has made, if this one hasn't yet been told of it.
pub fn catch_up() { @saved.read_again() }

// Returns false if the change was refused. The writer has then been told, and a form should stay
// open, so that what they typed isn't lost.
pub fn change(make_change: fn(edit Notebook)) -> Bool {
  var changed = copy @book
  make_change(edit changed)
  if changed == @book { return true }

  if has_too_many_ids(changed) {
    return refuse("This notebook has no room for another scene or what-if.")
  }

  // An open form can hold a name that another tab has removed, and a notebook that was saved with
  // that in it couldn't be read again.
  if not is_well_formed(changed) {
    return refuse("Has another tab renamed or deleted something in it?")
  }

  @history.record(@book)
  @saved.set(changed)
  true
}

fn refuse(reason: Str) -> Bool {
  toasts.show("That wasn't saved. {reason}", kind: :error)
  false
}

pub fn go_back() {
  var earlier = copy @book
  if @history.undo(edit earlier) { @saved.set(earlier) }
}

pub fn go_forward() {
  var later = copy @book
  if @history.redo(edit later) { @saved.set(later) }
}
