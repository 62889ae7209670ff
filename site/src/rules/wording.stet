// Facts, changes and refusals, in the words that a writer reads.
import unicode
import ./answering { Refusal }
import ./change { Change, Obstacle }
import ./choices { Cause, Choice }
import ./facts { Fact, holder_of }
import ./notebook { Notebook }
import ./own_edits { Objection }
import ./recasting { Swap }
import ./saga { Saga }
import ./scene_edits { Loss }
import ./titles { Titles, written_titles }

// Gives "a", "a and b" or "a, b and c".
pub fn listed(items: [Text]) -> Text {
  if items.size < 2 { return items.join("") }
  "{items[..items.size - 1].join(", ")} and {items[items.size - 1]}"
}

pub fn capitalized(text: Str) -> Text {
  for first in text.chars {
    return "{unicode.upper_char(first)}{text[first.utf8_size()..]}"
  }

  ""
}

pub fn as_need(titles: Titles, fact: Fact) -> Text {
  match fact {
    :alive(person) => "{person} is alive"
    :dead(person) => "{person} is dead"
    :holds(person, object) => "{person} has {object}"
    :unclaimed(object) => "Nobody has {object}"
    :knows(person, secret) => "{person} knows {secret}"
    :unaware(person, secret) => "{person} doesn't know {secret}"
    :happened(id) => "{capitalized(titles.quoted(id))} has happened"
  }
}

pub fn as_outcome(titles: Titles, fact: Fact) -> Text {
  match fact {
    :alive(person) => "{person} returns"
    :dead(person) => "{person} dies"
    :holds(person, object) => "{person} gets {object}"
    :unclaimed(object) => "{capitalized(object)} is left behind"
    :knows(person, secret) => "{person} learns {secret}"
    :unaware(person, secret) => "{person} forgets {secret}"
    :happened(id) => "{titles.quoted(id)} happens"
  }
}

// What is so instead of a need that this history doesn't meet.
pub fn instead(need: Fact, history: [Fact]) -> Text {
  match need {
    :alive(person) => "{person} is dead"
    :dead(person) => "{person} is alive"
    :holds(_, object) | :unclaimed(object) => "{holder_of(history, object) else "Nobody"} has it"
    :knows(person, _) => "{person} doesn't know"
    :unaware(person, _) => "{person} already knows"
    :happened(_) => "It hasn't happened"
  }
}

// The subject and the past participle of an outcome.
fn in_the_past(titles: Titles, fact: Fact) -> (Text, Text) {
  match fact {
    :alive(person) => (person, "returned")
    :dead(person) => (person, "died")
    :holds(person, object) => (person, "come by {object}")
    :unclaimed(object) => (object, "been left behind")
    :knows(person, secret) => (person, "learned {secret}")
    :unaware(person, secret) => (person, "forgotten {secret}")
    :happened(id) => (titles.quoted(id), "happened")
  }
}

pub fn question(saga: Saga, change: Change) -> Text {
  titles = written_titles(saga)
  :goes_differently(struck, added) =
    change.twist else return "What if {titles.quoted(change.scene)} had never happened?"

  place = if saga.scene(change.scene) is some(scene) {
    "chapter {scene.chapter}"
  } else {
    "a deleted scene"
  }

  if added.is_empty() and struck[..] is [:dead(person)] {
    return "What if {person} had survived {place}?"
  }

  var clauses = List<Text>()
  for fact in struck {
    (subject, deed) = in_the_past(titles, fact)
    clauses.push(if fact is :dead(_) { "{subject} had lived" } else { "{subject} hadn't {deed}" })
  }

  for fact in added {
    (subject, deed) = in_the_past(titles, fact)
    clauses.push("{subject} had {deed}")
  }

  "What if, in {place}, {listed(clauses)}?"
}

pub fn swaps_text(swaps: [Swap]) -> Text {
  if swaps is [first, second] and first.from == second.to and first.to == second.from {
    return "{first.from} and {first.to} trade places"
  }

  listed(swaps.map(swap => "{swap.to} takes {swap.from}'s part"))
}

pub fn choice_text(titles: Titles, choice: Choice) -> Text {
  match choice {
    :drop => "It's cut from the story."
    :recast(swaps) => "{swaps_text(swaps)}."
    :supply(causes) => "It now follows from {causes_text(titles, causes)}."
  }
}

fn causes_text(titles: Titles, causes: [Cause]) -> Text {
  var phrases = List<Text>()
  for cause in causes {
    if cause.source is :earlier_scene(id) and not phrases.has(titles.quoted(id)) {
      phrases.push(titles.quoted(id))
    }
  }

  match causes.count(cause => cause.source is :new_scene(_)) {
    0 => {}
    1 => phrases.push("a new scene")
    several => phrases.push("{several} new scenes")
  }

  listed(phrases)
}

pub fn refusal_text(titles: Titles, refusal: Refusal) -> Text {
  match refusal {
    :not_asked => "This scene isn't in doubt any more."
    :two_parts(person) => "{person} can't play two parts at once."
    :lacks(need) => "That would need this to be so, and it isn't: {as_need(titles, need)}."
    :unsettled(id) => "That depends on {titles.quoted(id)}, so settle that scene first."
  }
}

// `history` is the story up to the scene's place.
pub fn objection_text(titles: Titles, objection: Objection, history: [Fact]) -> Text {
  match objection {
    :not_followed => "While this what-if can't be followed, a scene can only be reworded."
    :no_place => "Choose the scene that this one goes after."
    :unsettled(id) => "It relies on {titles.quoted(id)}, which is still open. Settle that first."
    :lacks(need) =>
      "It can't happen there. It needs: {as_need(titles, need)}. But now: {instead(need, history)}."
  }
}

pub fn obstacle_text(titles: Titles, obstacle: Obstacle) -> Text {
  match obstacle {
    :scene_is_gone => "The scene that this changed is no longer in the story."
    :plot_holes => "The original story has plot holes, which have to be mended first."
    :changes_nothing => "That leaves the scene ending just as it does in the original."
    :impossible(need) => "That would need this to be so, and it isn't: {as_need(titles, need)}."
  }
}

// A line for each what-if that would lose any answers.
pub fn loss_lines(book: Notebook, lost: [Loss]) -> List<Text> {
  book.what_ifs.filter_map(what_if => {
    count = lost.count(loss => loss.what_if == what_if.id)
    if count == 0 { return none }
    "“{question(book.saga, what_if.change)}” would lose {count.with_noun("answer", "answers")}."
  })
}
