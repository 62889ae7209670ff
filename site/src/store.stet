// The page's state, which is one notebook that the browser keeps.
import storage
import ./rules/notebook { Notebook }
import ./rules/sample { drowned_bell }

live saved = storage.slot("notebook", Notebook.of(drowned_bell()))

pub live book = @saved.value
pub live saga = @book.saga

pub fn change(make_change: fn(edit Notebook)) {
  var changed = copy @book
  make_change(edit changed)
  @saved.set(changed)
}
