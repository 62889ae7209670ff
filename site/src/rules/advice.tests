import ./answering { answered }
import ./change { Change }
import ./generated { Writer }
import ./model { World }
import ./sample { drowned_bell }
import ./scenes { first_doubts }
import ./timeline { follow }
import ./weaving { OwnScene, with_both_scenes }
import ./what_if { WhatIf }
import ./choices

// The timeline of a random change, with up to three scenes of the writer's own, once each question
// about it has been answered in turn.
fn settled_timeline(edit writer: Writer, saga: Saga) -> List<Step> {
  var what_if = WhatIf { id: 1, change: writer.invent_change(saga) }
  for id in 101..101 + writer.below(4) {
    after = 1 + writer.below(saga.scenes.size)
    what_if.own.push(OwnScene { after, scene: writer.invent_scene(saga, after, id) })
  }

  var timeline = follow(saga, what_if)
  story = what_if.story(saga)
  for at, scene in story.scenes {
    if timeline[at].fate is not :in_doubt { continue }
    choice = writer.choose(story, timeline[..at])
    what_if = answered(saga, what_if, scene.id, choice)
    timeline = follow(saga, what_if)
  }

  timeline
}

test "the questions come to an end, and a new scene fits wherever the advice says" (seed: u64) {
  set_time_limit(120s)
  var writer = Writer(seed)
  saga = writer.invent_saga()
  timeline = settled_timeline(edit writer, saga)
  expect not timeline.any(step => step.is_open())
  all = entries(timeline)
  for at, entry in all {
    if entry.mark != :new_scene { continue }
    advised = place_for(all, at)
    for place in (advised.follows.last() else advised.after) + 1..at {
      moved = all[..place] + [entry] + all[place..at] + all[at + 1..]
      expect first_doubts(saga.opening, moved.filter(it => it.is_told).map(it => it.scene))
        .is_empty()
    }
  }
}

// The first and last positions among these entries that the words of a job allow its scene.
fn allowed_places(job: Job, placed: [Entry]) -> (Int, Int) {
  words = job.details[1..].join(" ")
  last = placed.find_where(entry => words.contains("before “{entry.scene.title}”"))
    else panic("a job says what its scene comes before")
  after = placed[..last].find_last_where(
    entry => entry.mark == :altered or words.contains("“{entry.scene.title}”")
  ) else panic("a new scene comes after the change")
  (after + 1, last)
}

test "the story holds when all the new scenes are put wherever the advice says" (seed: u64) {
  set_time_limit(120s)
  var writer = Writer(seed)
  saga = writer.invent_saga()
  var timeline = settled_timeline(edit writer, saga)

  // The advice names scenes by their titles, so each needs one of its own.
  for edit step in timeline {
    for at in 0..step.bridges().size { step.told[at].title = "New {step.original.id}.{at}" }
  }

  all = entries(timeline)
  new_scenes = all.filter(entry => entry.mark == :new_scene)
  wanted = all.filter(entry => entry.mark == :new_scene or (entry.is_own and entry.is_told))
  advice = advise(saga, timeline)
  expect advice.to_write.map(job => job.title) == wanted.map(entry => entry.scene.title)
  expect (advice.to_rework + advice.to_cut).all(job => saga.scene(job.original) is not none)
  jobs = advice.to_write.filter(job => job.title.starts_with("New "))
  for _ in 0..10 {
    var placed = all.filter(entry => entry.mark != :new_scene)
    for at, job in jobs {
      (first, last) = allowed_places(job, placed)
      anywhere = first + writer.below(last - first + 1)
      placed.insert(writer.pick([first, anywhere]), new_scenes[at])
    }

    expect World(saga).allows(placed.filter(it => it.is_told).map(it => it.scene))
  }
}

test "a secret that's learned early spoils the scene that reveals it" {
  twist = change.Twist.goes_differently([], [:knows("Nessa", "who the lost heir is")])
  timeline = follow(drowned_bell(), WhatIf { id: 1, change: Change { scene: 7, twist } })
  advice = advise(drowned_bell(), timeline)
  expect advice.to_rework.flat_map(job => job.details)
    == ["Put in: Nessa learns who the lost heir is."]
  expect advice.loose_ends == [
    "Nessa already knows who the lost heir is by “Bryn changes sides”, so it's no surprise there.",
  ]
}

test "her scenes are to write as they're now told, and bound where a new scene can go" {
  var what_if = with_both_scenes()
  what_if.own[0].scene.summary = "Orrin names him.\nNessa weeps."
  what_if.own[0].scene.needs.push(:knows("Nessa", "the Bell's true name"))
  what_if.own[1].scene.outcomes.push(:knows("Orrin", "the way through the marsh"))
  what_if.own[1].scene.outcomes.push(:unaware("Nessa", "the Bell's true name"))
  lesson = Scene {
    id: 0,
    chapter: 0,
    title: "A lesson",
    outcomes: [:knows("Nessa", "the Bell's true name")],
  }

  cause = choices.Cause { need: lesson.outcomes[0], source: :new_scene(lesson) }
  what_if = answered(drowned_bell(), what_if, 31, :supply([cause]))

  text = outline_text(what_if.story(drowned_bell()), "If", follow(drowned_bell(), what_if))
  expect text.lines()[6..10] == [
    "- **The handover.** Who's in it: Orrin and Nessa. It has to show this: Nessa gets the Tide "
      + "Lantern; Orrin learns the way through the marsh; Nessa forgets the Bell's true name. It "
      + "goes in chapter 4, after “The stand on the causeway”, where “A boat burial for Orrin” "
      + "would have been.",
    "- **A lesson.** It has to show this: Nessa learns the Bell's true name. Put it after “The "
      + "handover” (chapter 4), and before “The warning” (chapter 5).",
    "- **The warning.** Who's in it: Orrin and Nessa. It has to show this: Nessa learns who the "
      + "spy is. It goes in chapter 5, after “Pike names a price”. Orrin names him.",
    "  Nessa weeps.",
  ]
  expect text.contains("- Orrin ends up knowing the way through the marsh.\n")
  expect text.contains("- The handover (your scene)\n")
  expect text.contains("- A lesson (new scene)\n- The warning (your scene, new cause)\n")
}
