// Random sessions, in which the rules and a plain model have to agree after every action.
import json
import ./answering { amended, answered, reopened }
import ./bridges { gaps }
import ./choices { Cause, Choice }
import ./facts { SceneId }
import ./generated { Writer }
import ./model { Model, Note, World }
import ./names { Kind, names_of, rename }
import ./notebook { Notebook }
import ./notebook_file { read_notebook }
import ./outline { chapters, entries, mark_of }
import ./own_edits { OwnEdit, attempt_own }
import ./picks { causes_for, filled_in }
import ./recasting { Swap, workable_recasts }
import ./saga { Saga }
import ./scene_edits { Attempt, Loss, SceneEdit, attempt }
import ./scenes { Scene }
import ./steps { Step, unsettled_by }
import ./timeline { follow, revised_history }
import ./what_if { WhatIf }

type Session { writer: Writer, book: Notebook, model: Model }

fn Session.new(seed: u64) -> Session {
  var writer = Writer(seed)
  var book = Notebook.of(writer.invent_saga())
  change = writer.invent_change(book.saga)
  for _ in 0..2 { book.begin(change) }
  Session { writer, book, model: Model { change } }
}

fn Session.timeline(self) -> List<Step> { follow(@book.saga, @book.what_ifs[0]) }

fn Session.story(self) -> Saga { @book.what_ifs[0].story(@book.saga) }

// The position of one of the steps that are wanted.
fn Session.pick_step(edit self, is_wanted: fn(Step) -> Bool) -> Int? {
  wanted = @timeline().filter(is_wanted)
  if wanted.is_empty() { return none }
  Int(try @story().position(@writer.pick(wanted).original.id))
}

fn Session.give(edit self, at: Int, choice: Choice) {
  is_accepted = @model.answer(@book.saga, at, choice)
  updated = answered(@book.saga, @book.what_ifs[0], @story().scenes[at].id, choice) catch _ {
    expect not is_accepted
    return
  }

  expect is_accepted
  @book.update(updated)
}

fn Session.answer(edit self) {
  at = @pick_step(step => step.fate is :in_doubt) else return
  @give(at, @writer.choose(@story(), @timeline()[..at]))
}

// A choice that may well not work, for a scene that may not be asked about.
fn Session.guess(edit self) {
  at = @pick_step(step => step.fate is not :as_written) else return
  @give(at, @wild_choice(at))
}

fn Session.wild_choice(edit self, at: Int) -> Choice {
  story = @story()
  swaps =
    @writer.pick_few(story.people, 3).map(from => Swap { from, to: @writer.pick(story.people) })
  causes = @timeline()[at].doubts
    .map(need => Cause { need, source: :earlier_scene(@writer.pick(story.scenes).id) })
  @writer.pick([Choice.drop, :recast(swaps), :supply(causes)])
}

// An edit is accepted or refused just as it would be after taking the answer back.
fn Session.amend(edit self, at: Int, choice: Choice) {
  (saga, what_if, id) = (copy @book.saga, copy @book.what_ifs[0], @story().scenes[at].id)
  is_accepted = @model.amend(saga, at, choice)
  updated = amended(saga, what_if, id, choice) catch refusal {
    expect not is_accepted
    _ = answered(saga, reopened(saga, what_if, id), id, choice) catch first_refusal {
      expect refusal == first_refusal
      return
    }

    panic("it would have been accepted as a first answer")
  }

  expect is_accepted
  @book.update(updated)
  expect @timeline()[at].fate == :settled(choice)
}

fn Session.rethink(edit self) {
  if @writer.below(3) == 0 {
    at = @pick_step(step => step.fate is not :as_written) else return
    return @amend(at, @wild_choice(at))
  }

  at = @pick_step(step => step.fate is :settled(_)) else return
  @amend(at, @writer.choose(@story(), @timeline()[..at]))
}

fn Session.correct_notes(edit self) {
  at = @pick_step(step => not step.bridges().is_empty()) else return
  (before, answers) = (@timeline(), @book.what_ifs[0].answers.keys())
  :settled(given) = before[at].fate else panic("only an answer has new scenes")
  (scene, history) = (before[at].original, revised_history(@book.saga, before[..at]))
  form = filled_in(given.causes(), scene, @book.saga.people, history)

  // The form has all that a first answer would be offered.
  for gap in gaps(scene, @book.saga.people, history) {
    expect form.gaps.any(it => it.need == gap.need and it.bridges.size == gap.bridges.size)
  }

  words: List<Text> = ["", "Put right."]
  causes = causes_for(form.gaps, form.picks, form.gaps.map(_ => @writer.pick(words)))
  @amend(at, :supply(causes else panic("the form opens filled in")))
  expect @timeline().map(step => mark_of(step.fate)) == before.map(step => mark_of(step.fate))
  expect @book.what_ifs[0].answers.keys() == answers
}

fn Session.revise(edit self) {
  at = @pick_step(step => step.fate is :settled(_)) else return
  (before, id) = (@timeline(), @story().scenes[at].id)
  @model.reopen(@book.saga, id)
  @book.update(reopened(@book.saga, @book.what_ifs[0], id))

  // No more is reopened than need be.
  after = @timeline()
  for other, step in before {
    if other != at and not step.relies_on.has(id) { expect after[other] == step }
  }

  // Each scene that the page says will be reopened has lost its answer, or is now open.
  for step in unsettled_by(id, before, after) {
    expect step.relies_on.has(id)
    expect step.fate is :settled(_)
      or after.any(now => now.original == step.original and now.is_open())
  }
}

fn Session.pick_place(edit self) -> Int { @writer.below(@book.saga.scenes.size) }

// Says yes to any question, which has to be about just the answers that the model has now lost.
fn Session.agreed(self, try_with: fn([Loss]) -> Attempt) -> Notebook {
  lost = @book.what_ifs[0].answers.keys().filter(id => not @model.decisions.has(id))
  asked = if try_with([]) is :question(losses) { losses } else { [] }
  expect asked.map(loss => loss.scene) == lost
  if not asked.is_empty() { expect try_with(asked[1..]) == :question(asked) }

  :made(edited) = try_with(asked) else panic("a yes should be enough")
  edited
}

fn Session.edit_scene(edit self, scene_edit: SceneEdit) {
  @book = @agreed(losses => attempt(@book, scene_edit, losses))
}

fn Session.reword(edit self) {
  (at, answers) = (@pick_place(), copy @book.what_ifs)
  @edit_scene(:save(Scene { ..@book.saga.scenes[at], title: "Reworded", summary: "Anew." }))
  expect @book.what_ifs == answers
}

// Changes just one of a scene's cast, needs and outcomes.
fn Session.reworked(edit self, scene: Scene, other: Scene) -> Scene {
  @writer.pick([
    Scene { ..scene, cast: other.cast },
    Scene { ..scene, needs: other.needs },
    Scene { ..scene, outcomes: other.outcomes },
  ]).with_users_cast()
}

fn Session.rework(edit self) {
  at = @pick_place()
  scene = copy @book.saga.scenes[at]
  edited = @reworked(scene, @writer.invent_scene(@book.saga, at, scene.id))
  if workings(edited) != workings(scene) { @model.forget(scene.id) }
  @edit_scene(:save(edited))
}

// As the story screen does when a scene is dragged, which may be into another chapter.
fn Session.move(edit self) {
  from = @pick_place()
  to = (from + @writer.below(7) - 3).clamp(0, @book.saga.scenes.size - 1)
  chapter = @book.saga.scenes[to].chapter
  scene = @book.saga.scenes.remove(from)
  @book.saga.scenes.insert(to, scene)
  @book.replace_scene(Scene { ..scene, chapter })
  expect @book.saga.scenes[to].id == scene.id
}

fn Session.add(edit self) {
  at = @pick_place()
  chapter = @book.saga.scenes[at].chapter
  count = @book.saga.scenes.count(scene => scene.chapter <= chapter)
  @edit_scene(:save(@writer.invent_scene(@book.saga, count, 0, chapter: chapter)))
  expect @book.saga.scenes[count].id == @book.last_id
}

fn Session.delete(edit self) {
  // Half the time it's a scene that an answer gives as its reason, if there is one.
  (scenes, answers) = (copy @book.saga.scenes, @book.what_ifs[0].answers.values())
  reasons = scenes.filter(scene => answers.any(it => it.choice.gives_as_reason(scene.id)))
  id = @writer.pick(if reasons.is_empty() or @writer.below(2) == 0 { scenes } else { reasons }).id
  @model.delete(@book.saga, id)
  @edit_scene(:delete(id))
  expect @book.saga.scenes.all(scene => scene.id != id and not scene.needs.has(:happened(id)))
}

fn Session.rename(edit self) {
  kind = @writer.pick(Kind.all)
  from = @writer.pick(names_of(@book.saga, kind))
  (to, before) = ("{from}'s twin", @timeline())
  rename(edit @book, kind, from, to)
  @model.rename(from, to)
  expect @timeline().map(step => mark_of(step.fate)) == before.map(step => mark_of(step.fate))
}

fn Session.edit_own(edit self, own_edit: OwnEdit) {
  (was, id) = (copy @book, @book.what_ifs[0].id)
  @book = @agreed(losses => attempt_own(@book, id, own_edit, losses) catch _ { panic("refused") })
  expect @book.saga == was.saga and @book.what_ifs[1..] == was.what_ifs[1..]
}

fn Session.pick_own(edit self) -> Scene? {
  own = @model.own()
  if own.is_empty() { none } else { @writer.pick(own) }
}

// The position of the change, or of any later scene.
fn Session.pick_own_place(edit self) -> Int {
  scenes = @model.running_order(@book.saga)
  first = scenes.find_where(it => it.id == @model.change.scene) else panic("it can be followed")
  first + @writer.below(scenes.size - first)
}

// It would work after this position in the revised story, or now and then in the original one.
fn Session.invent_own(edit self, at: Int, id: SceneId) -> Scene {
  told = Saga { ..@book.saga, scenes: @timeline()[..=at].flat_map(step => copy step.told) }
  story = if @writer.below(5) == 0 { @book.saga } else { told }
  @writer.invent_scene(story, min(at + 1, story.scenes.size), id)
}

// It has to be accepted just if it stands in this model, and to leave the earlier scenes alone.
fn Session.propose(edit self, model: Model, scene: Scene, after: SceneId?) {
  if not model.verdicts(@book.saga).any(it => it.id == scene.id and it.mark == :as_written) {
    expect attempt_own(@book, @book.what_ifs[0].id, :save(scene, after), []) fails _
    return
  }

  before = @timeline()
  @model = model
  @edit_own(:save(scene, after))
  now = @timeline()
  at = now.find_where(step => step.original.id == scene.id) else panic("it was saved")
  expect after is none or now[at - 1].original.id == after
  count = min(at, before.find_where(step => step.original.id == scene.id) else at)
  expect now[..count] == before[..count]
}

fn Session.add_own(edit self) {
  at = @pick_own_place()
  (scene, after) = (@invent_own(at, @book.last_id + 1), @story().scenes[at].id)
  var model = copy @model
  model.put(@book.saga, scene, after)
  @propose(model, scene, after)
}

fn Session.move_own(edit self) {
  scene = @pick_own() else return
  (at, scenes) = (@pick_own_place(), @story().scenes)
  if scenes[at..min(at + 2, scenes.size)].any(it => it.id == scene.id) { return }
  var model = copy @model
  model.put(@book.saga, scene, scenes[at].id)
  @propose(model, scene, scenes[at].id)
}

fn Session.rework_own(edit self) {
  scene = @pick_own() else return
  at = @story().position(scene.id) else panic("each of hers has a place")
  edited = @reworked(scene, @invent_own(at - 1, scene.id))
  if workings(edited) == workings(scene) { return }
  var model = copy @model
  model.rewrite(edited)
  model.forget(scene.id)
  @propose(model, edited, none)
}

fn Session.reword_own(edit self) {
  scene = @pick_own() else return
  reworded = Scene { ..scene, title: "Reworded", summary: "Anew.", cast: scene.cast.reversed() }
  before = @timeline()
  @model.rewrite(reworded)
  @edit_own(:save(reworded, none))
  expect @timeline().map(step => step.fate) == before.map(step => step.fate)
}

fn Session.delete_own(edit self) {
  scene = @pick_own() else return
  @model.delete(@book.saga, scene.id)
  @edit_own(:delete(scene.id))
}

// All that the rules care about in a scene, which leaves out its prose and the order of its lists.
fn workings(scene: Scene) -> (SceneId, Int, Set<Text>, Set<facts.Fact>, Set<facts.Fact>) {
  (scene.id, scene.chapter, Set.of(scene.cast), Set.of(scene.needs), Set.of(scene.outcomes))
}

fn Session.expect_agreement(self) {
  (timeline, verdicts) = (@timeline(), @model.verdicts(@book.saga))
  expect timeline.map(step => (step.original.id, mark_of(step.fate)))
    == verdicts.map(verdict => (verdict.id, verdict.mark))
  expect timeline.map(step => Set.of(step.relies_on)) == verdicts.map(verdict => verdict.relies_on)
  expect @book.what_ifs[0].answers.keys().sorted() == @model.decisions.keys().sorted()

  expect Set.of(@book.what_ifs[0].own.map(it => it.scene)) == Set.of(@model.own())

  // The notes are those that were last settled, and the timeline would be the same without them.
  what_if = @book.what_ifs[0]
  notes = what_if.notes.map((place, words) => Note { scene: place.scene, need: place.need, words })
  expect Set.of(notes) == Set.of(@model.notes)
  expect follow(@book.saga, WhatIf { ..what_if, notes: Map() }) == timeline

  // This is the order in which the page and the outline list them.
  listed = chapters(entries(timeline))
  told = listed.flat_map(it => it.entries).filter(it => it.is_told).map(it => it.scene)
  expect told.map(workings) == verdicts.flat_map(verdict => verdict.told).map(workings)
  expect World(@book.saga).allows(told)
  expect Set.of(listed.map(it => it.number)).size == listed.size

  // A title that quotes another has it as it is now.
  for scene in told {
    if scene.title.cut_text("“").1 is some(quoted) {
      expect told.any(other => quoted == "{other.title}”")
    }
  }

  expect @book.saga.plot_holes().is_empty() == World(@book.saga).allows(@book.saga.scenes)
  expect read_notebook(json.encode(@book)) == @book
}

type Action =
  | answer
  | guess
  | revise
  | rethink
  | correct_notes
  | reword
  | rework
  | move
  | add
  | delete
  | rename
  | add_own
  | move_own
  | rework_own
  | reword_own
  | delete_own

const story_edits: List<Action> = [:reword, :rework, :move, :add, :delete, :rename]
const edits_of_own: List<Action> = [:add_own, :move_own, :rework_own, :reword_own, :delete_own]

fn Session.act(edit self, action: Action) {
  (book, model) = (copy @book, copy @model)
  match action {
    :answer => @answer()
    :guess => @guess()
    :revise => @revise()
    :rethink => @rethink()
    :correct_notes => @correct_notes()
    :reword => @reword()
    :rework => @rework()
    :move => @move()
    :add => @add()
    :delete => @delete()
    :rename => @rename()
    :add_own => @add_own()
    :move_own => @move_own()
    :rework_own => @rework_own()
    :reword_own => @reword_own()
    :delete_own => @delete_own()
  }

  @expect_agreement()

  // The page takes no answers while an edit keeps the change from being followed, so undo that.
  if @model.change.obstacle(@book.saga) is not none { (@book, @model) = (book, model) }
}

// A notebook for page tests, whose first what-if has answers, some of which have usually lapsed.
pub fn worked_notebook(seed: u64) -> Notebook {
  var session = Session(seed)
  for action in [Action.add_own, :answer, :answer, :answer, :answer, :answer] {
    session.act(action)
  }

  for _ in 0..12 {
    in_force = session.timeline().count(step => step.fate is :settled(_))
    if in_force < session.book.what_ifs[0].answers.size { break }
    session.act(session.writer.pick([Action.answer, :add_own, :add_own, :rework, :move]))
  }

  with_telling_titles(session.book)
}

// A notebook for page tests, whose first what-if has no scene in doubt. Wherever it can be, a scene
// is recast, or else has a recast one as its reason.
pub fn recast_notebook(seed: u64) -> Notebook {
  var session = Session(seed)
  for _ in 0..3 { session.act(:add_own) }
  while session.timeline().find_where(step => step.fate is :in_doubt) is some(at) {
    timeline = session.timeline()
    (scene, history) = (timeline[at].original, revised_history(session.book.saga, timeline[..at]))
    var wishes =
      workable_recasts(scene, session.book.saga.people, history).map(it => Choice.recast(it))
    for reason in timeline[..at].filter(step => step.fate is :settled(:recast(_))) {
      causes =
        timeline[at].doubts.map(need => Cause { need, source: :earlier_scene(reason.original.id) })
      wishes.insert(0, :supply(causes))
    }

    wishes.push(session.writer.choose(session.story(), timeline[..at]))
    for choice in wishes { session.give(at, choice) }
  }

  with_telling_titles(session.book)
}

// Each title is different, and names the scene's cast, so that recasting changes it.
fn with_telling_titles(take book: Notebook) -> Notebook {
  for edit scene in book.saga.scenes { scene.title = title_of(scene) }
  for edit own in book.what_ifs[0].own { own.scene.title = title_of(own.scene) }
  book
}

fn title_of(scene: Scene) -> Text { "Scene {scene.id} ({scene.cast.join(", ")})" }

test "the same scenes are asked about, settled and reopened as in the model" (seed: u64) {
  set_time_limit(120s)
  var session = Session(seed)
  for _ in 0..20 {
    session.act(session.writer.pick([Action.answer, :answer, :answer, :guess, :revise]))
  }
}

test "they still agree when the story is edited between answers" (seed: u64) {
  set_time_limit(120s)
  var session = Session(seed)
  for _ in 0..15 {
    session.act(:answer)
    session.act(session.writer.pick(story_edits + [Action.answer, :guess, :revise]))
  }
}

test "they agree when the writer adds, moves, edits and deletes scenes of her own" (seed: u64) {
  set_time_limit(240s)
  var session = Session(seed)
  for _ in 0..8 {
    session.act(:add_own)
    session.act(session.writer.pick([Action.answer, :answer, :answer, :guess, :revise]))
    session.act(session.writer.pick(edits_of_own))
  }
}

test "they agree when the story is edited around her scenes" (seed: u64) {
  set_time_limit(240s)
  var session = Session(seed)
  for _ in 0..8 {
    session.act(:add_own)
    session.act(session.writer.pick([Action.move, :delete]))
    session.act(session.writer.pick(Action.all))
  }
}

test "they agree when answers are edited, whatever has happened since they were given" (seed: u64) {
  set_time_limit(240s)
  var session = Session(seed)
  for _ in 0..8 {
    for _ in 0..2 { session.act(:answer) }
    session.act(session.writer.pick(story_edits + edits_of_own))
    session.act(session.writer.pick([Action.rethink, :correct_notes]))
  }
}
