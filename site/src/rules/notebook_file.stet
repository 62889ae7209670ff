// Reading a notebook that someone else has saved, or perhaps edited by hand.
import json
import ./names { Kind, name_in, names_in_scene, names_of }
import ./notebook { Notebook }
import ./saga { Saga }
import ./scenes { Scene, distinct }

// No real notebook comes near this, and it leaves room to go on counting.
const largest_id = 1_000_000_000

// Returns none unless the text is a notebook that the page itself could have made.
pub fn read_notebook(text: Str) -> Notebook? {
  var book = try json.try_decode<Notebook>(text)
  ids = book.saga.scenes.map(scene => scene.id) + book.what_ifs.map(what_if => what_if.id)
  book.last_id = max(book.last_id, ids.max() else 0)
  has_good_ids = are_distinct(ids) and ids.all(id => id > 0) and book.last_id <= largest_id
  if not (has_good_ids and is_well_formed(book.saga)) { return none }

  // The scene form does this too, so otherwise just rewording a scene would change its cast.
  book.saga.scenes = book.saga.scenes.map(scene => scene.with_users_cast())
  book
}

pub fn is_well_formed(saga: Saga) -> Bool {
  chapters = saga.scenes.map(scene => scene.chapter)
  chapters == chapters.sorted()
    and saga.scenes.all(scene => is_well_formed_scene(scene))
    and not saga.opening.any(fact => fact is :happened(_))
    and Kind.all.all(kind => lists_its_names(saga, kind))
}

fn is_well_formed_scene(scene: Scene) -> Bool {
  scene.chapter >= 0
    and not scene.title.is_blank()
    and are_distinct(scene.cast)
    and are_distinct(scene.needs)
    and are_distinct(scene.outcomes.map(fact => fact.topic()))
    and not scene.outcomes.any(fact => fact is :happened(_))
}

fn lists_its_names(saga: Saga, kind: Kind) -> Bool {
  listed = names_of(saga, kind)
  in_opening = saga.opening.filter_map(fact => name_in(fact, kind))
  in_scenes = saga.scenes.flat_map(scene => names_in_scene(scene, kind))
  are_distinct(listed)
    and not listed.any(name => name.is_blank())
    and (in_opening + in_scenes).all(name => listed.has(name))
}

fn are_distinct<T: Equal + Copy>(items: [T]) -> Bool { distinct(items).size == items.size }
