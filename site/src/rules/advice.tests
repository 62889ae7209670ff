import ./answering { answered }
import ./change { Change }
import ./generated { Writer }
import ./model { World }
import ./sample { drowned_bell }
import ./scenes { first_doubts }
import ./what_if { WhatIf }

// The timeline of a random change, once each question about it has been answered in turn.
fn settled_timeline(edit writer: Writer, story: Saga) -> List<Step> {
  var draft = WhatIf { id: 1, change: writer.invent_change(story) }
  var followed = timeline.follow(story, draft)
  for at, scene in story.scenes {
    if followed[at].fate is not :in_doubt { continue }
    choice = writer.choose(story, followed[..at])
    draft = answered(story, draft, scene.id, choice)
    followed = timeline.follow(story, draft)
  }

  followed
}

test "the questions come to an end, and a new scene fits wherever the advice says" (seed: u64) {
  set_time_limit(120s)
  var writer = Writer(seed)
  story = writer.invent_saga()
  followed = settled_timeline(edit writer, story)
  expect not followed.any(step => step.is_open())
  all = entries(followed)
  for at, entry in all {
    if entry.mark != :new_scene { continue }
    advised = place_for(all, at)
    for place in (advised.follows.last() else advised.after) + 1..at {
      moved = all[..place] + [entry] + all[place..at] + all[at + 1..]
      expect first_doubts(story.opening, moved.filter(it => it.is_told).map(it => it.scene))
        .is_empty()
    }
  }
}

// The first and last positions among these entries that the words of a job allow its scene.
fn allowed_places(job: Job, placed: [Entry]) -> (Int, Int) {
  words = job.details[1..].join(" ")
  last = placed.find_where(entry => words.contains("before “{entry.scene.title}”"))
    else panic("a job says what its scene comes before")
  after = placed[..last].find_last_where(
    entry => entry.mark == :altered or words.contains("“{entry.scene.title}”")
  ) else panic("a new scene comes after the change")
  (after + 1, last)
}

test "the story holds when all the new scenes are put wherever the advice says" (seed: u64) {
  set_time_limit(120s)
  var writer = Writer(seed)
  story = writer.invent_saga()
  var followed = settled_timeline(edit writer, story)

  // The advice names scenes by their titles, so each needs one of its own.
  for edit step in followed {
    for at in 0..step.bridges().size { step.told[at].title = "New {step.original.id}.{at}" }
  }

  all = entries(followed)
  new_scenes = all.filter(entry => entry.mark == :new_scene)
  jobs = advise(story, followed).to_write
  for _ in 0..10 {
    var placed = all.filter(entry => entry.mark != :new_scene)
    for at, job in jobs {
      (first, last) = allowed_places(job, placed)
      anywhere = first + writer.below(last - first + 1)
      placed.insert(writer.pick([first, anywhere]), new_scenes[at])
    }

    expect World(story).allows(placed.filter(it => it.is_told).map(it => it.scene))
  }
}

test "a secret that's learned early spoils the scene that reveals it" {
  twist = change.Twist.goes_differently([], [:knows("Nessa", "who the lost heir is")])
  followed = timeline.follow(drowned_bell(), WhatIf { id: 1, change: Change { scene: 7, twist } })
  advice = advise(drowned_bell(), followed)
  expect advice.to_rework.flat_map(job => job.details)
    == ["Put in: Nessa learns who the lost heir is."]
  expect advice.loose_ends == [
    "Nessa already knows who the lost heir is by “Bryn changes sides”, so it's no surprise there.",
  ]
}
