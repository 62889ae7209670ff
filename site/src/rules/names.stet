// Adding, renaming and removing a story's people, objects and secrets.
import text_search
import ./change { Twist }
import ./choices { Cause, Choice }
import ./facts { Fact, Name, is_true }
import ./notebook { Notebook }
import ./prose { reworded }
import ./recasting { Swap, recast_fact }
import ./saga { Saga }
import ./scenes { Scene }
import ./what_if { SceneNeed, WhatIf }

pub type Kind = person | object | secret

pub fn names_of(saga: Saga, kind: Kind) -> edit List<Name> {
  match kind {
    :person => saga.people
    :object => saga.objects
    :secret => saga.secrets
  }
}

pub fn name_in(fact: Fact, kind: Kind) -> Name? {
  match kind {
    :person => fact.person()
    :object => if fact.topic() is :holder(object) { object } else { none }
    :secret => if fact.topic() is :knowledge(_, secret) { secret } else { none }
  }
}

// Whether something other than the one that's being renamed already goes by this name.
pub fn is_taken(saga: Saga, kind: Kind, name: Str, renamed: Name?) -> Bool {
  names_of(saga, kind).any(other => other != renamed and text_search.equals_no_case(other, name))
}

pub fn names_in_scene(scene: Scene, kind: Kind) -> List<Name> {
  named = (scene.needs + scene.outcomes).filter_map(fact => name_in(fact, kind))
  if kind == :person { scene.cast + named } else { named }
}

pub fn names_in_what_if(what_if: WhatIf, kind: Kind) -> List<Name> {
  claim if what_if.change.twist is :goes_differently(_, added) {
    every fact in added {
      if name_in(fact, kind) is some(name) { result.has(name) }
    }
  }

  in_answers = what_if.answers.values().flat_map(answer => names_in_choice(answer.choice, kind))
  elsewhere = in_answers + what_if.own.flat_map(it => names_in_scene(it.scene, kind))
  :goes_differently(struck, added) = what_if.change.twist else return elsewhere
  (struck + added).filter_map(fact => name_in(fact, kind)) + elsewhere
}

fn names_in_choice(choice: Choice, kind: Kind) -> List<Name> {
  if choice is :recast(swaps) and kind == :person {
    return swaps.map(swap => swap.from) + swaps.map(swap => swap.to)
  }

  causes = choice.causes()
  causes.filter_map(cause => name_in(cause.need, kind))
    + causes.filter_map(cause => cause.new_scene()).flat_map(scene => names_in_scene(scene, kind))
}

// Whether a scene or a what-if has this name, so that it can't be removed. A kept note doesn't
// count.
pub fn is_in_use(book: Notebook, kind: Kind, name: Str) -> Bool {
  book.what_ifs.any(what_if => names_in_what_if(what_if, kind).has(name))
    or book.saga.scenes.any(scene => names_in_scene(scene, kind).has(name))
}

// Who has an object, or knows a secret, when the story begins.
pub fn first_keepers(saga: Saga, kind: Kind, name: Str) -> List<Name> {
  saga.people.filter(
    person => keeping(kind, person, name) is some(fact) and is_true(saga.opening, fact)
  )
}

fn keeping(kind: Kind, person: Str, name: Str) -> Fact? {
  match kind {
    :person => none
    :object => :holds(person, name)
    :secret => :knows(person, name)
  }
}

// Adds a name, or renames `existing`, and sets who has it or knows it when the story begins. If
// `existing` is no longer listed, the name is added.
pub fn save_name(edit book: Notebook, kind: Kind, existing: Name?, name: Str, keepers: [Name]) {
  if existing is some(previous) { rename(edit book, kind, previous, name) }
  if not names_of(book.saga, kind).has(name) { names_of(edit book.saga, kind).push(name) }
  if kind == :person { return }
  set_opening(edit book.saga, kind, name, keepers.filter_map(person => keeping(kind, person, name)))
}

// Replaces what the opening says about one name.
fn set_opening(edit saga: Saga, kind: Kind, name: Str, opening: [Fact]) {
  saga.opening.retain(fact => name_in(fact, kind) != name)
  saga.opening.extend(opening)
}

pub fn remove_name(edit book: Notebook, kind: Kind, name: Str) {
  // It takes with it the notes on the needs that name it, and no other note, answer or scene.
  claim book.what_ifs.size == old book.what_ifs.size and every at, what_if in old book.what_ifs {
    identical(book.what_ifs[at].answers, what_if.answers)
      and book.what_ifs[at].own == what_if.own
      and every place: SceneNeed {
        book.what_ifs[at].notes.get(place)
          == if name_in(place.need, kind) == name { none } else { what_if.notes.get(place) }
      }
  }

  set_opening(edit book.saga, kind, name, [])
  names_of(edit book.saga, kind).retain(other => other != name)
  for edit what_if in book.what_ifs {
    what_if.notes.retain((place, _) => name_in(place.need, kind) != name)
  }
}

// The what-ifs follow the new name too, so they keep their answers, notes and scenes.
pub fn rename(edit book: Notebook, kind: Kind, from: Str, to: Str) {
  renaming = Renaming(Names.of(book.saga), kind, from, to)
  for edit name in names_of(edit book.saga, kind) { name = renaming.name(kind, name) }
  book.saga.opening = renaming.facts(book.saga.opening)
  book.saga.scenes = book.saga.scenes.map(scene => renaming.scene(scene))
  for edit what_if in book.what_ifs {
    what_if.change.twist = renaming.twist(what_if.change.twist)
    for _, edit answer in what_if.answers { answer.choice = renaming.choice(answer.choice) }
    what_if.notes = renaming.notes(what_if.notes)
    for edit own in what_if.own { own.scene = renaming.scene(own.scene) }
  }
}

// The names that a story had at one time, by which something that's held outside the notebook can
// follow a later rename.
pub type Names { people: List<Name>, objects: List<Name>, secrets: List<Name> }

pub fn Names.of(saga: Saga) -> Names {
  Names { people: saga.people, objects: saga.objects, secrets: saga.secrets }
}

fn Names.listed(self, kind: Kind) -> [Name] {
  match kind {
    :person => @people
    :object => @objects
    :secret => @secrets
  }
}

// A rename keeps a name's place in its list, which tells it from a deletion.
pub fn renamings(was: Names, now: Names) -> List<Renaming> {
  var found = List<Renaming>()
  for kind in Kind.all {
    for at, from in was.listed(kind) {
      to = now.listed(kind).get(at) else break
      if now.listed(kind).has(from) or was.listed(kind).has(to) { continue }
      found.push(Renaming(was, kind, from, to))
    }
  }

  found
}

// `listed` has all the story's names, so that renaming Ann leaves Ann Lee and Ann's Staff alone.
pub type Renaming { kind: Kind, swaps: List<Swap>, listed: List<Name> }

fn Renaming.new(names: Names, kind: Kind, from: Str, to: Str) -> Renaming {
  Renaming {
    kind,
    swaps: [Swap { from, to }],
    listed: names.people + names.objects + names.secrets,
  }
}

fn Renaming.name(self, kind: Kind, name: Str) -> Name {
  if kind == @kind { recasting.stand_in(@swaps, name) } else { name }
}

pub fn Renaming.fact(self, fact: Fact) -> Fact {
  if @kind == :person { return recast_fact(fact, @swaps) }
  match fact {
    :holds(person, object) => :holds(person, @name(:object, object))
    :unclaimed(object) => :unclaimed(@name(:object, object))
    :knows(person, secret) => :knows(person, @name(:secret, secret))
    :unaware(person, secret) => :unaware(person, @name(:secret, secret))
    :alive(_) | :dead(_) | :happened(_) => fact
  }
}

fn Renaming.facts(self, all: [Fact]) -> List<Fact> { all.map(fact => @fact(fact)) }

fn Renaming.prose(self, text: Str) -> Text {
  reworded(text, Map.of(@swaps, swap => (swap.from, swap.to)), spared: @listed)
}

pub fn Renaming.scene(self, scene: Scene) -> Scene {
  Scene {
    ..scene,
    title: @prose(scene.title),
    summary: @prose(scene.summary),
    cast: scene.cast.map(person => @name(:person, person)),
    needs: @facts(scene.needs),
    outcomes: @facts(scene.outcomes),
  }
}

fn Renaming.twist(self, twist: Twist) -> Twist {
  :goes_differently(struck, added) = twist else return twist
  :goes_differently(@facts(struck), @facts(added))
}

fn Renaming.choice(self, choice: Choice) -> Choice {
  match choice {
    :drop => :drop
    :recast(swaps) =>
      :recast(swaps.map(it => Swap { from: @name(:person, it.from), to: @name(:person, it.to) }))
    :supply(causes) => :supply(causes.map(cause => @cause(cause)))
  }
}

fn Renaming.cause(self, cause: Cause) -> Cause {
  Cause {
    need: @fact(cause.need),
    source: if cause.source is :new_scene(scene) {
      :new_scene(@scene(scene))
    } else {
      cause.source
    },
  }
}

fn Renaming.notes(self, notes: Map<SceneNeed, Text>) -> Map<SceneNeed, Text> {
  var renamed = Map<SceneNeed, Text>()
  for place, note in notes {
    renamed[SceneNeed { ..place, need: @fact(place.need) }] = @prose(note)
  }

  renamed
}
