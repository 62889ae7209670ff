// What a writer has to do to tell a revised story.
import ./facts { Fact, Name, SceneId, holder_of, is_true }
import ./outline { Entry, chapters, entries }
import ./saga { Saga }
import ./scenes { Scene, history_after }
import ./steps { Step }
import ./timeline { revised_history }
import ./titles { Titles, revised_titles }
import ./wording { as_outcome, capitalized, choice_text, listed }

// `original` is the scene to go to, to see or revise the decision behind the job.
pub data Job { original: SceneId, title: Text, note: Text = "", details: List<Text> = [] }

pub data Advice {
  to_write: List<Job>,
  to_rework: List<Job>,
  to_cut: List<Job>,
  loose_ends: List<Text>,
}

pub fn advise(saga: Saga, timeline: [Step]) -> Advice {
  (all, titles) = (entries(timeline), revised_titles(timeline))
  var to_write = List<Job>()
  for at, entry in all {
    if entry.mark == :new_scene { to_write.push(writing_job(titles, all, at)) }
    if entry.is_own and entry.is_told { to_write.push(own_job(titles, all, at)) }
  }

  changed = timeline.filter(step => not step.is_own and step.fate is :altered | :settled(_))
  Advice {
    to_write,
    to_rework: changed
      .filter(step => not step.told.is_empty())
      .map(step => reworking_job(titles, step)),
    to_cut: changed
      .filter(step => step.told.is_empty())
      .map(step => Job { original: step.original.id, title: step.original.title }),
    loose_ends: loose_ends(saga, timeline) + repeated_discoveries(saga, timeline),
  }
}

fn writing_job(titles: Titles, all: [Entry], at: Int) -> Job {
  (bridge, original) = (all[at].scene, all[at].original)
  served =
    all.last_where(entry => entry.original == original) else panic("a bridge leads to a scene")
  var details: List<Text> = [
    if bridge.outcomes.first() is some(outcome) {
      "It has to show this: {as_outcome(titles, outcome)}."
    } else {
      "It has to show why “{served.scene.title}” still happens."
    },
  ]

  place = place_for(all, at)
  after = all[place.after]
  start = if after.is_told { "“{after.scene.title}”" } else { "the change" }
  details.push(
    "Put it after {start} (chapter {after.scene.chapter}), and before “{served.scene.title}” (chapter {served.scene.chapter})."
  )

  others = place.follows.map(other => "“{all[other].scene.title}”")
  if not others.is_empty() {
    noun = if others.size == 1 { "scene" } else { "scenes" }
    details.push("It also has to follow the new {noun} {listed(others)}.")
  }

  Job { original, title: bridge.title, note: bridge.summary, details }
}

fn own_job(titles: Titles, all: [Entry], at: Int) -> Job {
  scene = all[at].scene
  var details = List<Text>()
  if not scene.cast.is_empty() { details.push("Who's in it: {listed(scene.cast)}.") }
  if not scene.outcomes.is_empty() {
    outcomes = scene.outcomes.map(outcome => as_outcome(titles, outcome))
    details.push("It has to show this: {outcomes.join("; ")}.")
  }

  // The scene that she put it after may not be told, so the last one that is has to be named too.
  // A new scene that supplies a cause is no landmark, since it may be moved.
  earlier = all[..at].filter(entry => entry.mark != :new_scene)
  var place: List<Text> = ["It goes in chapter {scene.chapter}"]
  if earlier.last_where(entry => entry.is_told) is some(told) {
    place.push("after “{told.scene.title}”")
  }

  if earlier.last() is some(picked) and not picked.is_told {
    place.push("where “{picked.scene.title}” would have been")
  }

  details.push("{place.join(", ")}.")
  Job { original: scene.id, title: scene.title, note: scene.summary, details }
}

// The positions of the entries that a new scene has to stay behind. `after` is always an original
// scene or one of the writer's, which stay put, while the new ones in `follows` may be moved too.
data Place { after: Int, follows: List<Int> }

fn place_for(all: [Entry], at: Int) -> Place {
  var follows = List<Int>()
  for earlier, entry in reverse all[..at] {
    is_in_the_way = entry.is_told and order_matters(entry.scene, all[at].scene)
    if entry.mark == :new_scene {
      if is_in_the_way { follows.push(earlier) }
    } else if is_in_the_way or entry.mark == :altered {
      return Place { after: earlier, follows: follows.reversed() }
    }
  }

  panic("every new scene comes after the change")
}

fn order_matters(first: Scene, second: Scene) -> Bool {
  (first.requirements() + first.outcomes).any(fact => second.bears_on(fact.topic()))
    or second.requirements().any(fact => first.bears_on(fact.topic()))
}

fn reworking_job(titles: Titles, step: Step) -> Job {
  (original, scene) = (step.original, step.scene())
  details: List<Text> = if step.fate is :settled(choice) {
    [choice_text(titles, choice)]
  } else {
    struck = original.outcomes.filter(fact => not scene.outcomes.has(fact))
    added = scene.outcomes.filter(fact => not original.outcomes.has(fact))
    struck.map(fact => "Take out: {as_outcome(titles, fact)}.")
      + added.map(fact => "Put in: {as_outcome(titles, fact)}.")
  }

  Job { original: original.id, title: scene.title, details }
}

// The ways in which the revised story ends differently.
fn loose_ends(saga: Saga, timeline: [Step]) -> List<Text> {
  originals = timeline.filter(step => not step.is_own).map(step => step.original)
  (before, after) = (history_after(saga.opening, originals), revised_history(saga, timeline))
  var notes = List<Text>()
  for person in saga.people {
    if is_news(:dead(person), before, after) { notes.push("{person} doesn't live to see the end.") }
    if is_news(:alive(person), before, after) { notes.push(survival(person, timeline)) }
  }

  for object in saga.objects {
    (was, now) = (holder_of(before, object), holder_of(after, object))
    if was == now { continue }
    notes.push(
      "{capitalized(object)} ends up with {now else "nobody"}. In the original, {was else "nobody"} has it."
    )
  }

  for secret in saga.secrets {
    for person in saga.people {
      if is_news(:knows(person, secret), before, after) {
        notes.push("{person} ends up knowing {secret}.")
      }

      if is_news(:unaware(person, secret), before, after) {
        notes.push("{person} ends up not knowing {secret}.")
      }
    }
  }

  notes
}

fn is_news(fact: Fact, before: [Fact], after: [Fact]) -> Bool {
  is_true(after, fact) and not is_true(before, fact)
}

fn survival(person: Name, timeline: [Step]) -> Text {
  told = timeline.flat_map(step => step.told)
  last_seen = told.last_where(scene => scene.cast.has(person))
    else return "{person} lives, but is never seen."
  if last_seen.chapter == told.last()?.chapter { return "{person} lives to see the end." }
  "{person} lives, but isn't seen after chapter {last_seen.chapter}. Readers will wonder why."
}

// Scenes that still work, but that reveal a secret to someone who has now learned it sooner.
fn repeated_discoveries(saga: Saga, timeline: [Step]) -> List<Text> {
  var history = copy saga.opening, notes = List<Text>()
  for scene in timeline.flat_map(step => step.told) {
    for outcome in scene.outcomes {
      if outcome is :knows(person, secret) and is_true(history, outcome) {
        notes.push("{person} already knows {secret} by “{scene.title}”, so it's no surprise there.")
      }
    }

    history.append(scene.results())
  }

  notes
}

// The advice and the revised timeline, as Markdown to take away.
pub fn outline_text(saga: Saga, title: Str, timeline: [Step]) -> Text {
  advice = advise(saga, timeline)
  var text = "# {title}\n\nAfter *{saga.title}*.\n"
  text.add(section("## Scenes to write", advice.to_write.map(job_text)))
  text.add(section("## Scenes to rework", advice.to_rework.map(job_text)))
  text.add(section("## Scenes to cut", advice.to_cut.map(job_text)))
  text.add(section("## Loose ends", advice.loose_ends))
  text.add("\n## The revised timeline\n")
  for chapter in chapters(entries(timeline).filter(entry => entry.is_told)) {
    text.add(section("### Chapter {chapter.number}", chapter.entries.map(entry_text)))
  }

  text
}

fn section(heading: Str, items: [Text]) -> Text {
  if items.is_empty() { "" } else { "\n{heading}\n\n- {items.join("\n- ")}\n" }
}

// A summary's later lines are indented, which keeps them in the list's item.
fn job_text(job: Job) -> Text {
  "**{job.title}.** {job.details.join(" ")} {job.note.replace("\n", "\n  ")}".trim()
}

fn entry_text(entry: Entry) -> Text {
  labels = entry.labels()
  if labels.is_empty() {
    entry.scene.title
  } else {
    "{entry.scene.title} ({labels.join(", ").lower_ascii()})"
  }
}
