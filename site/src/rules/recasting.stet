// Giving the parts in a scene to other people.
import json { Json }
import unicode
import ./facts { Fact, Name }
import ./scenes { Scene, distinct }

pub data Swap { from: Name, to: Name }

pub Swap is Json

// All the swaps are made at once, so two people can trade places.
pub fn stand_in(swaps: [Swap], person: Str) -> Name {
  claim if swaps.any(swap => swap.from == person) {
    swaps.any(swap => swap.from == person and swap.to == result)
  } else {
    result == person
  }

  swaps.first_where(swap => swap.from == person)?.to else person
}

// Each part goes to the same person, in whatever order the swaps are listed.
pub fn are_same_swaps(first: [Swap], second: [Swap]) -> Bool {
  (first + second).all(swap => stand_in(first, swap.from) == stand_in(second, swap.from))
}

pub fn recast_fact(fact: Fact, swaps: [Swap]) -> Fact {
  claim result.person() == fact.person().map(part => stand_in(swaps, part))
  claim differ_only_in_person(fact, result)

  match fact {
    :alive(person) => :alive(stand_in(swaps, person))
    :dead(person) => :dead(stand_in(swaps, person))
    :holds(person, object) => :holds(stand_in(swaps, person), object)
    :knows(person, secret) => :knows(stand_in(swaps, person), secret)
    :unaware(person, secret) => :unaware(stand_in(swaps, person), secret)
    :unclaimed(_) | :happened(_) => fact
  }
}

spec fn differ_only_in_person(first: Fact, second: Fact) -> Bool {
  match (first, second) {
    (:alive(_), :alive(_)) | (:dead(_), :dead(_)) => true
    (:holds(_, a), :holds(_, b))
      | (:knows(_, a), :knows(_, b))
      | (:unaware(_, a), :unaware(_, b)) => a == b
    else => first == second
  }
}

// It's the same scene, but whoever takes a part needs all that the part needed, and what came of it
// for the part now comes of it for them.
pub spec fn is_recast(revised: Scene, original: Scene, swaps: [Swap]) -> Bool {
  revised.id == original.id
    and revised.chapter == original.chapter
    and revised.cast == original.cast.map(part => stand_in(swaps, part))
    and (every need in original.needs { revised.needs.has(recast_fact(need, swaps)) })
    and revised.outcomes == original.outcomes.map(outcome => recast_fact(outcome, swaps))
}

pub fn recast(scene: Scene, swaps: [Swap]) -> Scene {
  claim is_recast(result, scene, swaps)

  // Those who keep their parts are listed too, so that recasting Ann leaves Ann Lee alone.
  everyone = parts(scene).map(from => Swap { from, to: stand_in(swaps, from) })
  things = (scene.needs + scene.outcomes).filter_map(thing_in)
  Scene {
    ..scene,
    title: reworded(scene.title, everyone, spared: things),
    summary: reworded(scene.summary, everyone, spared: things),
    cast: scene.cast.map(person => stand_in(swaps, person)),
    needs: scene.needs.map(need => recast_fact(need, swaps)),
    outcomes: scene.outcomes.map(outcome => recast_fact(outcome, swaps)),
  }
}

fn thing_in(fact: Fact) -> Name? {
  match fact.topic() {
    :holder(thing) | :knowledge(_, thing) => thing
    :life(_) | :event(_) => none
  }
}

// Everyone whom a scene concerns, including those who aren't in it, such as the one being mourned.
pub fn parts(scene: Scene) -> List<Name> {
  claim every person: Name {
    result.has(person)
      == (scene.cast.has(person)
        or any fact in scene.needs + scene.outcomes { fact.person() == person })
  }

  distinct(scene.cast + (scene.needs + scene.outcomes).filter_map(fact => fact.person()))
}

// Someone who would have two parts, and so might tell a secret to themselves.
pub fn doubled_up(scene: Scene, swaps: [Swap]) -> Name? {
  claim (result is none) == every part in parts(scene) {
    every other in parts(scene) {
      other == part or stand_in(swaps, other) != stand_in(swaps, part)
    }
  }

  taken = parts(scene)
  doubled = try taken.first_where(
    part => taken.any(other => other != part and stand_in(swaps, other) == stand_in(swaps, part))
  )
  stand_in(swaps, doubled)
}

// Each way to save a scene by giving one part to someone else. If they have a part already, the two
// trade places.
pub fn workable_recasts(scene: Scene, people: [Name], history: [Fact]) -> List<List<Swap>> {
  taken = parts(scene)
  var found = List<List<Swap>>()
  for part in taken {
    for person in people {
      if person == part { continue }
      var swaps: List<Swap> = [Swap { from: part, to: person }]
      if taken.has(person) { swaps.push(Swap { from: person, to: part }) }
      swaps.sort_by(swap => taken.find(swap.from) else 0)
      if recast(scene, swaps).doubts(history).is_empty() { found.push(swaps) }
    }
  }

  distinct(found)
}

// Replaces names where they stand as whole words, and takes the longest where two begin alike. The
// spared names and the new ones are left as they are, though they may contain one that's replaced.
pub fn reworded(text: Str, swaps: [Swap], spared: [Name] = []) -> Text {
  kept = (spared + swaps.map(swap => swap.to)).filter(name => swaps.all(swap => swap.from != name))
  all = swaps + kept.map(name => Swap { from: name, to: name })
  var done = "", resume_at = 0, is_in_word = false
  for (at, letter) in unicode.char_indices(text) {
    if at >= resume_at {
      named = all.filter(swap => not is_in_word and starts_with_word(text[at..], swap.from))
      if named.max_by(swap => swap.from.size) is some(swap) {
        resume_at = at + swap.from.size
        done.add(if is_joined_on(text, at, resume_at) { swap.from } else { swap.to })
      } else {
        done.push_char(letter)
      }
    }

    is_in_word = joins_word(letter)
  }

  done
}

fn starts_with_word(text: Str, word: Str) -> Bool {
  rest = text.strip_prefix(word) else return false
  for letter in rest.chars { return not joins_word(letter) }
  true
}

const apostrophes: List<Char> = ['\'', '’']
const endings: List<Text> = ["s", "d", "ll"]

// An apostrophe makes this span a part of a longer word, as Don is of "O'Don" and "Don't", though
// not of "Don's".
fn is_joined_on(text: Str, start: Int, end: Int) -> Bool {
  var before = text[..start]
  if before.next_back() is not none and after_apostrophe(text, before.size) is not none {
    return true
  }

  after = after_apostrophe(text, end) else return false
  (ending, rest) = unicode.split_prefix_where(after, joins_word)
  not endings.has(ending.lower_ascii()) or after_apostrophe(text, text.size - rest.size) is not none
}

// The rest of the text, if there's an apostrophe between two letters at this position.
fn after_apostrophe(text: Str, at: Int) -> Str? {
  var before = text[..at], after = text[at..]
  if not apostrophes.has(try after.next_char()) { return none }
  var rest = after
  if is_letter(try before.next_back()) and is_letter(try rest.next_char()) { after } else { none }
}

// An accent that's written apart counts with its letter.
fn is_letter(letter: Char) -> Bool {
  joins_word(letter) and (unicode.is_letter(letter) or unicode.mark_category(letter) is not none)
}

// These put no space between a name and what follows it.
const unspaced: List<unicode.Script> = [
  :han, :hiragana, :katakana, :hangul, :thai, :lao, :khmer, :myanmar, :tibetan,
]

fn joins_word(letter: Char) -> Bool {
  unicode.is_word_char(letter) and not unspaced.has(unicode.script(letter))
}
