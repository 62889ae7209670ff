import ./generated { Writer }
import ./model { World }

fn expect_continuity(saga: Saga, timeline: [Step]) {
  var world = World(saga)
  for scene in timeline.flat_map(step => step.told) {
    expect scene.needs.all(need => world.has(need))
    expect scene.cast.all(person => world.has(:alive(person)))
    world.play(scene)
  }
}

test "suggested answers, given in any order, keep the story whole" (seed: u64) {
  set_time_limit(120s)
  var writer = Writer(seed)
  saga = writer.invent_saga()
  var what_if = WhatIf { id: 1, change: writer.invent_change(saga) }
  for _ in 0..10 {
    before = follow(saga, what_if)
    expect_continuity(saga, before)

    // Nothing is asked for a reason other than the change, and no scene waits for ever.
    expect before.all(step => not step.is_open() or step.relies_on.has(what_if.change.scene))
    expect before.any(step => step.is_open()) == before.any(step => step.fate is :in_doubt)

    questions = before.filter(step => step.fate is :in_doubt | :settled(_))
    if questions.is_empty() { return }
    step = writer.pick(questions)
    id = step.original.id
    if step.fate is :settled(_) { what_if = reopened(saga, what_if, id) }

    choice = writer.choose(saga, before[..id - 1])
    what_if = answered(saga, what_if, id, choice) catch refusal {
      // A suggestion is only refused out of turn, when it draws on an earlier scene that's open.
      expect before[..id - 1].any(it => it.is_open() and refusal == :unsettled(it.original.id))
      continue
    }

    after = follow(saga, what_if)
    expect after[id - 1].fate == :settled(choice) and after[..id - 1] == before[..id - 1]
    for at, other in before {
      if other.relies_on.has(id) { expect after[at].fate is not :settled(_) }
    }
  }
}
