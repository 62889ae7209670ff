// Reading a notebook that someone else has saved, or perhaps edited by hand.
import json { Json }
import ./bridges { bridge_id }
import ./choices { Cause }
import ./facts { Fact, SceneId }
import ./names { Kind, name_in, names_in_scene, names_in_what_if, names_of }
import ./notebook { Notebook }
import ./saga { Saga, has_distinct_ids }
import ./scenes { Scene }
import ./weaving { OwnScene, has_fresh_ids }
import ./what_if { SceneNeed, WhatIf, keep_notes }

// No real notebook comes near this, and it keeps the count from overflowing.
const largest_id = 1_000_000_000

// Returns none unless the text is a notebook that the page itself could have made.
pub fn read_notebook(text: Str) -> Notebook? {
  claim if result is some(book) { is_well_formed(book) }

  book = try decoded(text)
  if is_well_formed(book) { book } else { none }
}

// The browser's copy may be the only one, so a what-if that's damaged doesn't take the rest with
// it.
pub fn salvage_notebook(text: Str) -> Notebook? {
  claim if result is some(book) { is_well_formed(book) }

  salvaged(try decoded(text))
}

fn salvaged(take book: Notebook) -> Notebook? {
  book.what_ifs = book.what_ifs.filter(what_if => is_well_formed_what_if(what_if, book))
  if is_well_formed(book) { book } else { none }
}

// A copy that `salvage_notebook` can't read in full, exactly as it was stored.
pub data Damage { text: Text, left_out: LeftOut }
pub type LeftOut = everything | what_ifs(count: Int)

pub Damage is Json

pub fn damage_in(text: Str) -> Damage? {
  claim if result is some(damage) { damage.text == text }

  // Nothing is left out in silence, and there are no false alarms.
  claim match (decoded(text), salvage_notebook(text)) {
    (some(whole), some(kept)) if kept.what_ifs.size == whole.what_ifs.size =>
      result is none and kept == whole
    (some(whole), some(kept)) => result is some(damage)
      and damage.left_out is :what_ifs(count)
      and kept.what_ifs.size + count == whole.what_ifs.size
    else => result is some(damage) and damage.left_out is :everything
  }

  whole = decoded(text) else return Damage { text, left_out: :everything }
  kept = salvaged(whole) else return Damage { text, left_out: :everything }
  count = whole.what_ifs.size - kept.what_ifs.size
  if count == 0 { none } else { Damage { text, left_out: :what_ifs(count) } }
}

fn decoded(text: Str) -> Notebook? {
  var book = try json.try_decode<Notebook>(text)
  book.last_id = max(book.last_id, (ids_in(book) + book.what_ifs.flat_map(own_ids)).max() else 0)

  // The scene form does this too, so otherwise just rewording a scene would change its cast.
  book.saga.scenes = book.saga.scenes.map(scene => scene.with_users_cast())

  for edit what_if in book.what_ifs {
    what_if.own = what_if.own.map(it => OwnScene { ..it, scene: it.scene.with_users_cast() })

    // An older notebook has its notes only in its answers.
    for scene, answer in what_if.answers {
      keep_notes(edit what_if.notes, scene, answer.choice.causes())
    }
  }

  book
}

fn ids_in(book: Notebook) -> List<Int> {
  book.saga.scenes.map(scene => scene.id) + book.what_ifs.map(what_if => what_if.id)
}

fn own_ids(what_if: WhatIf) -> List<SceneId> { what_if.own.map(it => it.scene.id) }

// The page reads and saves only such notebooks.
pub fn is_well_formed(book: Notebook) -> Bool {
  // The proofs about answers take this for granted.
  claim if result { has_distinct_ids(book.saga) }
  claim if result {
    every what_if in book.what_ifs { has_fresh_ids(book.saga, what_if.own) }
  }

  claim if result {
    every what_if in book.what_ifs { adds_only_listed_names(what_if, book.saga) }
  }

  not has_too_many_ids(book)
    and are_distinct(ids_in(book))
    and ids_in(book).all(id => was_issued(id, book))
    and is_well_formed_saga(book.saga)
    and book.what_ifs.all(what_if => is_well_formed_what_if(what_if, book))
}

pub fn has_too_many_ids(book: Notebook) -> Bool { book.last_id > largest_id }

// The change brings in no person, object or secret that the story doesn't list.
spec fn adds_only_listed_names(what_if: WhatIf, saga: Saga) -> Bool {
  :goes_differently(_, added) = what_if.change.twist else return true
  every fact in added {
    every kind: Kind {
      if name_in(fact, kind) is some(name) { names_of(saga, kind).has(name) }
    }
  }
}

// What it was issued to may have been deleted since.
fn was_issued(id: SceneId, book: Notebook) -> Bool { 0 < id <= book.last_id }

fn is_well_formed_saga(saga: Saga) -> Bool {
  chapters = saga.scenes.map(scene => scene.chapter)
  chapters == chapters.sorted()
    and saga.scenes.all(scene => is_well_formed_scene(scene))
    and not saga.opening.any(fact => fact is :happened(_))
    and Kind.all.all(kind => lists_its_names(saga, kind))
}

fn is_well_formed_scene(scene: Scene) -> Bool {
  scene.chapter >= 0
    and not scene.title.is_blank()
    and are_distinct(scene.cast)
    and are_distinct(scene.needs)
    and can_be_outcomes(scene.outcomes)
}

// A scene can't contradict itself, or stand in for another scene's having happened.
fn can_be_outcomes(outcomes: [Fact]) -> Bool {
  are_distinct(outcomes.map(fact => fact.topic()))
    and not outcomes.any(fact => fact is :happened(_))
}

fn lists_its_names(saga: Saga, kind: Kind) -> Bool {
  listed = names_of(saga, kind)
  in_opening = saga.opening.filter_map(fact => name_in(fact, kind))
  in_scenes = saga.scenes.flat_map(scene => names_in_scene(scene, kind))
  are_distinct(listed)
    and not listed.any(name => name.is_blank())
    and (in_opening + in_scenes).all(name => listed.has(name))
}

// It needn't fit the story, which may have been edited since. `follow` sees to that.
fn is_well_formed_what_if(what_if: WhatIf, book: Notebook) -> Bool {
  claim if result { adds_only_listed_names(what_if, book.saga) }
  claim if result { has_fresh_ids(book.saga, what_if.own) }

  if what_if.change.twist is :goes_differently(_, added) and not can_be_outcomes(added) {
    return false
  }

  was_issued(what_if.change.scene, book)
    and are_distinct(own_ids(what_if))
    and what_if.own.all(own => is_well_formed_own(own, book))
    and what_if.answers.all(
      (id, answer) => was_issued(id, book)
        and answer.choice.causes().all(cause => is_well_formed_cause(cause, book))
    )
    and what_if.notes.all((place, _) => is_well_formed_place(place, book))
    and Kind.all.all(
      kind => names_in_what_if(what_if, kind).all(name => names_of(book.saga, kind).has(name))
    )
}

fn is_well_formed_own(own: OwnScene, book: Notebook) -> Bool {
  was_issued(own.after, book)
    and was_issued(own.scene.id, book)
    and book.saga.position(own.scene.id) is none
    and is_well_formed_scene(own.scene)
}

fn is_well_formed_place(place: SceneNeed, book: Notebook) -> Bool {
  was_issued(place.scene, book)
    and Kind.all.all(
      kind => name_in(place.need, kind) is not some(name) or names_of(book.saga, kind).has(name)
    )
}

fn is_well_formed_cause(cause: Cause, book: Notebook) -> Bool {
  match cause.source {
    :new_scene(scene) => scene.id == bridge_id and is_well_formed_scene(scene)
    :earlier_scene(id) => was_issued(id, book)
  }
}

fn are_distinct<T: Equal + Copy>(items: [T]) -> Bool {
  claim result == every later in 0..items.size {
    every earlier in 0..later { items[earlier] != items[later] }
  }

  for at, item in items {
    if items[..at].has(item) { return false }
  }

  true
}
