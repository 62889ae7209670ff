import ./answering { answered }
import ./change { Change }
import ./generated { Writer }
import ./sample { drowned_bell }
import ./scenes { first_doubts }
import ./what_if { WhatIf }

test "the questions come to an end, and a new scene fits wherever the advice says" (seed: u64) {
  set_time_limit(120s)
  var writer = Writer(seed)
  story = writer.invent_saga()
  var draft = WhatIf { id: 1, change: writer.invent_change(story) }
  var followed = timeline.follow(story, draft)
  for at, scene in story.scenes {
    if followed[at].fate is not :in_doubt { continue }
    choice = writer.choose(story, followed[..at])
    draft = answered(story, draft, scene.id, choice)
    followed = timeline.follow(story, draft)
  }

  expect not followed.any(step => step.is_open())
  all = entries(followed)
  for at, entry in all {
    if entry.mark != :new_scene { continue }
    for place in earliest_place(all, at)..at {
      moved = all[..place] + [entry] + all[place..at] + all[at + 1..]
      expect first_doubts(story.opening, moved.filter(it => it.is_told).map(it => it.scene))
        .is_empty()
    }
  }
}

test "a secret that's learned early spoils the scene that reveals it" {
  twist = change.Twist.goes_differently([], [:knows("Nessa", "who the lost heir is")])
  followed = timeline.follow(drowned_bell(), WhatIf { id: 1, change: Change { scene: 7, twist } })
  advice = advise(drowned_bell(), followed)
  expect advice.to_rework.flat_map(job => job.details)
    == ["Put in: Nessa learns who the lost heir is."]
  expect advice.loose_ends == [
    "Nessa already knows who the lost heir is by “Bryn changes sides”, so it's no surprise there.",
  ]
}
