// The page's state, which is one notebook that the browser keeps.
import json
import storage
import extra/undo
import widgets/toasts
import ./rules/notebook { Notebook }
import ./rules/notebook_file {
  Damage, damage_in, has_too_many_ids, is_well_formed, salvage_notebook,
}
import ./rules/sample { drowned_bell }
import ./rules/titles { written_titles }

const notebook_key = "notebook"

var history = undo.History<Notebook>.new(max_steps: 100)

// Undoing after another tab has saved would erase that tab's work.
live saved = storage.slot(
  notebook_key,
  Notebook.of(drowned_bell()),
  from_text: salvage_notebook,
  on.outside_change: @history.clear(),
)

// The damaged copies that the writer hasn't dismissed. They have a key of their own, so that
// whatever next happens to the notebook leaves them alone.
live set_aside = storage.slot("damage", List<Damage>())

// Damage can leave the notebook's value as it was, so this listens for any change to its text.
live watcher = storage.watch(notebook_key, on.outside_change: _ = set_damage_aside())

task check_at_start { _ = set_damage_aside() }

pub live book = @saved.value
pub live saga = @book.saga
pub live original_titles = written_titles(@saga)
pub live damages = @set_aside.value
pub live can_go_back = @history.can_undo()
pub live can_go_forward = @history.can_redo()

// Takes in a save that another tab has made, if this one hasn't yet been told of it.
pub fn catch_up() { @saved.read_again() }

// Returns false if the change was refused. The writer has then been told, and a form should stay
// open, so that what they typed isn't lost.
pub fn change(make_change: fn(edit Notebook)) -> Bool {
  var changed = copy @book
  make_change(edit changed)
  if changed == @book { return true }

  if has_too_many_ids(changed) {
    return refuse("This notebook has no room for another scene or what-if.")
  }

  // An open form can hold a name that another tab has removed, and a notebook that was saved with
  // that in it couldn't be read again.
  if not is_well_formed(changed) {
    return refuse("Has another tab renamed or deleted something in it?")
  }

  if not may_overwrite() { return false }
  @history.record(@book)
  @saved.set(changed)
  true
}

fn refuse(reason: Str) -> Bool {
  toasts.show("That wasn't saved. {reason}", kind: :error)
  false
}

pub fn go_back() {
  var earlier = copy @book
  if may_overwrite() and @history.undo(edit earlier) { @saved.set(earlier) }
}

pub fn go_forward() {
  var later = copy @book
  if may_overwrite() and @history.redo(edit later) { @saved.set(later) }
}

fn may_overwrite() -> Bool {
  // What's being saved was worked out from what this tab has shown, and would erase anything newer.
  shown = copy @book
  catch_up()
  if @book != shown {
    return refuse("Another tab has just changed the notebook, so try again.")
  }

  set_damage_aside()
    or refuse("It would replace a damaged copy. Download that and dismiss its message first.")
}

// Returns false if what's stored is damaged, and the browser has no room for a second copy.
fn set_damage_aside() -> Bool {
  text = Storage.get(:local, notebook_key) else return true
  damage = damage_in(text) else return true
  @set_aside.change(all => if not all.has(damage) { all.push(copy damage) })
  not @set_aside.has_failed
}

pub fn dismiss(damage: Damage) {
  // Otherwise the same damage would be found again at the next reload. The slot won't do this save,
  // since its value doesn't change.
  if Storage.get(:local, notebook_key) == damage.text {
    _ = Storage.set(:local, notebook_key, salvage_notebook(damage.text).map(it => json.encode(it)))
  }

  @set_aside.change(all => all.retain(other => other != damage))
}
