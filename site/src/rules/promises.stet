// The first two rules in SPEC.md, proved of every timeline that `follow` can return. In each
// lemma, `story` is the saga with the writer's own scenes in it.
import ./facts { Fact, Name, Topic, stands }
import ./recasting { Swap, stand_in }
import ./saga { Saga, has_distinct_ids }
import ./scenes { Scene, can_happen, established, is_sound, requires, told }
import ./steps { Step }
import ./timeline { is_timeline, surviving, waits }
import ./timeline_lemmas { reliance_looks_back }
import ./weaving { originals }
import ./what_if { WhatIf }

// No surviving scene uses a secret before its character learns it, or an object held by someone
// else. More widely, each has all that it requires.
pub proof fn surviving_scenes_have_what_they_need(story: Saga, what_if: WhatIf, timeline: [Step]) {
  require is_timeline(story, what_if, timeline)

  claim is_sound(story.opening, surviving(timeline))

  sound_so_far(story, what_if, timeline, timeline.size)
}

// The same rule from the side of the harm, in terms of nothing but what earlier scenes brought
// about: the secret was learned or the object gained, and nothing has undone that since.
pub proof fn nothing_comes_from_nowhere(opening: [Fact], scenes: [Scene], at: Int, need: Fact) {
  require is_sound(opening, scenes) and 0 <= at < scenes.size and scenes[at].needs.has(need)
  require need is :knows(_, _) | :holds(_, _)

  claim is_last_word(told(opening, scenes[..at]), need)

  standing_is_last_word(told(opening, scenes[..at]), need)
}

// Recasting is no way round the rule: whoever takes a part has the secrets and objects that it
// used.
pub proof fn a_stand_in_has_what_the_part_used(
  story: Saga,
  what_if: WhatIf,
  timeline: [Step],
  at: Int,
  swaps: List<Swap>,
  part: Name,
  thing: Name,
) {
  require is_timeline(story, what_if, timeline) and 0 <= at < timeline.size
  require timeline[at].fate == :settled(:recast(swaps))

  spec history = told(story.opening, surviving(timeline[..at]))
  spec player = stand_in(swaps, part)
  claim if story.scenes[at].needs.has(:knows(part, thing)) {
    stands(history, :knows(player, thing))
  }

  claim if story.scenes[at].needs.has(:holds(part, thing)) {
    stands(history, :holds(player, thing))
  }
}

// Nor is another cause: once the new scenes are told, the scene has each secret and object it used.
pub proof fn no_cause_replaces_a_secret_or_an_object(
  story: Saga,
  what_if: WhatIf,
  timeline: [Step],
  at: Int,
  need: Fact,
) {
  require is_timeline(story, what_if, timeline) and 0 <= at < timeline.size
  require timeline[at].fate is :settled(:supply(_))
  require story.scenes[at].needs.has(need) and need is :knows(_, _) | :holds(_, _)

  claim stands(told(told(story.opening, surviving(timeline[..at])), timeline[at].bridges()), need)
}

// Nobody who is dead appears in a scene, learns a secret in it or dies again. Nor do they use or
// gain anything, unless the scene says that they're dead, as a burial or a haunting does.
pub proof fn the_dead_take_no_part(history: [Fact], scene: Scene, person: Name, thing: Name) {
  require can_happen(history, scene) and stands(history, :dead(person))

  claim not scene.cast.has(person)
  claim not scene.outcomes.has(:knows(person, thing)) and not scene.outcomes.has(:dead(person))
  claim scene.needs.has(:dead(person))
    or not (scene.needs.has(:knows(person, thing))
      or scene.needs.has(:holds(person, thing))
      or scene.outcomes.has(:holds(person, thing)))

  prove not requires(scene, :alive(person))
}

// No scene gives an object to anyone, or leaves it behind, without saying who it's taken from.
pub proof fn objects_come_from_their_holder(
  history: [Fact],
  scene: Scene,
  holder: Name,
  object: Name,
  taker: Name,
) {
  require can_happen(history, scene) and stands(history, :holds(holder, object))
  require scene.outcomes.has(:holds(taker, object)) or scene.outcomes.has(:unclaimed(object))

  claim scene.needs.has(:holds(holder, object))

  prove every fact: Fact {
    if requires(scene, fact) and fact.topic() == :holder(object) { fact == :holds(holder, object) }
  } by {
    rivals_cant_both_stand(history, :holds(holder, object), fact)
  }
}

pub spec fn is_last_word(history: [Fact], fact: Fact) -> Bool {
  any gained in 0..history.size {
    history[gained] == fact
      and every since in gained + 1..history.size { not undoes(history[since], fact) }
  }
}

pub spec fn undoes(later: Fact, fact: Fact) -> Bool {
  match fact {
    :knows(person, secret) => later == :unaware(person, secret)
    :holds(person, object) => later == :unclaimed(object)
      or (later is :holds(other, taken) and taken == object and other != person)
    else => false
  }
}

// Whether the change, a scene of the writer's, or anything that followed from them, affects a topic
// at this step.
pub spec fn touches(step: Step, topic: Topic) -> Bool {
  (step.is_own or step.fate is not :as_written) and step.matters_to(topic)
}

// Scenes untouched by the change keep their order and are never asked about.
pub proof fn untouched_scenes_stand(story: Saga, what_if: WhatIf, timeline: [Step], at: Int) {
  require is_timeline(story, what_if, timeline) and has_distinct_ids(story)
  require is_sound(story.opening, originals(story.scenes, what_if.own))
  require 0 <= at < timeline.size and story.scenes[at].id != what_if.change.scene
  require not what_if.is_own(story.scenes[at].id)
  require every fact: Fact {
    if requires(story.scenes[at], fact) {
      every earlier in 0..at { not touches(timeline[earlier], fact.topic()) }
    }
  }

  claim timeline[at].fate is :as_written and timeline[at].told == [story.scenes[at]]

  earlier_originals = originals(story.scenes[..at], what_if.own)
  prove story.scenes == story.scenes[..at] + [story.scenes[at]] + story.scenes[at + 1..]
  prove originals(story.scenes, what_if.own)
    == earlier_originals + [story.scenes[at]] + originals(story.scenes[at + 1..], what_if.own)
  prove can_happen(told(story.opening, earlier_originals), story.scenes[at])
  prove every fact: Fact {
    if requires(story.scenes[at], fact) {
      stands(told(story.opening, surviving(timeline[..at])), fact)
    }
  } by {
    untouched_facts_agree(story, what_if, timeline, at, fact)
  }

  prove every kept in 0..at {
    every open in 0..at {
      if timeline[kept].fate is :as_written and timeline[open].is_open() {
        not timeline[kept].relies_on.has(story.scenes[open].id)
      }
    }
  } by {
    kept_scenes_rely_on_nothing_open(story, what_if, timeline, kept)
  }
}

// Any scene but the change waits exactly when it relies on one that's open. Otherwise it's asked
// about exactly when it lacks something.
pub proof fn only_endangered_scenes_are_asked_about(
  story: Saga,
  what_if: WhatIf,
  timeline: [Step],
  at: Int,
) {
  require is_timeline(story, what_if, timeline) and 0 <= at < timeline.size

  claim (timeline[at].fate is :waiting)
    == (story.scenes[at].id != what_if.change.scene and waits(timeline[..at], story.scenes[at]))
  claim (timeline[at].fate is :in_doubt | :settled(_))
    == (story.scenes[at].id != what_if.change.scene
      and not waits(timeline[..at], story.scenes[at])
      and not can_happen(told(story.opening, surviving(timeline[..at])), story.scenes[at]))
}

// No scene waits for ever. The page gives its advice when none is in doubt, and then none is open.
pub proof fn a_waiting_scene_follows_a_question(
  story: Saga,
  what_if: WhatIf,
  timeline: [Step],
  at: Int,
) {
  require is_timeline(story, what_if, timeline)
    and 0 <= at < timeline.size
    and timeline[at].fate is :waiting

  claim any earlier in 0..at { timeline[earlier].fate is :in_doubt }

  if timeline[..at].find_where(step => step.is_open()) is some(open)
      and timeline[open].fate is :waiting {
    a_waiting_scene_follows_a_question(story, what_if, timeline, open)
  }
}

// Unless something stands in its way, the change is told as the writer asked.
pub proof fn the_change_is_told(saga: Saga, what_if: WhatIf, timeline: [Step], at: Int) {
  require is_timeline(what_if.story(saga), what_if, timeline)
    and what_if.change.obstacle(saga) is none
  require saga.position(what_if.change.scene) is some(changed) and changed == at

  claim every earlier in 0..at { timeline[earlier].fate is :as_written }
  claim timeline[at].fate is :altered
  claim timeline[at].told
    == what_if.change.twist.scenes(saga.scenes[at], saga.history_before(what_if.change.scene))

  the_start_stands(what_if.story(saga), what_if, timeline, at)
}

proof fn kept_scenes_rely_on_nothing_open(
  story: Saga,
  what_if: WhatIf,
  timeline: [Step],
  kept: Int,
) {
  require is_timeline(story, what_if, timeline)
    and has_distinct_ids(story)
    and 0 <= kept < timeline.size

  claim every open in 0..timeline.size {
    if timeline[kept].fate is :as_written and timeline[open].is_open() {
      not timeline[kept].relies_on.has(story.scenes[open].id)
    }
  }

  prove every later in kept..timeline.size {
    not timeline[kept].relies_on.has(story.scenes[later].id)
  } by {
    reliance_looks_back(story, what_if, timeline, kept, story.scenes[later].id)
  }
}

proof fn sound_so_far(story: Saga, what_if: WhatIf, timeline: [Step], count: Int) {
  require is_timeline(story, what_if, timeline) and 0 <= count <= timeline.size

  claim is_sound(story.opening, surviving(timeline[..count]))

  if count > 0 {
    sound_so_far(story, what_if, timeline, count - 1)
    sound_scenes_join(story.opening, surviving(timeline[..count - 1]), timeline[count - 1].told)
  }
}

proof fn the_start_stands(story: Saga, what_if: WhatIf, timeline: [Step], count: Int) {
  require is_timeline(story, what_if, timeline) and 0 <= count <= timeline.size
  require every at in 0..count {
    story.scenes[at].id != what_if.change.scene
      and can_happen(told(story.opening, story.scenes[..at]), story.scenes[at])
  }

  claim every at in 0..count { timeline[at].fate is :as_written }
  claim surviving(timeline[..count]) == story.scenes[..count]

  if count > 0 { the_start_stands(story, what_if, timeline, count - 1) }
}

proof fn sound_scenes_join(opening: [Fact], first: [Scene], second: [Scene]) {
  require is_sound(opening, first) and is_sound(told(opening, first), second)

  claim is_sound(opening, first + second)

  prove every at in first.size..first.size + second.size {
    told(opening, (first + second)[..at]) == told(told(opening, first), second[..at - first.size])
  }
}

proof fn rivals_cant_both_stand(history: [Fact], fact: Fact, rival: Fact) {
  claim if fact.topic() == rival.topic() and stands(history, fact) and stands(history, rival) {
    fact == rival
  }
}

proof fn standing_is_last_word(history: [Fact], fact: Fact) {
  require stands(history, fact) and not fact.is_assumed()

  claim is_last_word(history, fact)

  if history.last() is some(last) and last != fact {
    standing_is_last_word(history[..history.size - 1], fact)
  }
}

proof fn untouched_facts_agree(
  story: Saga,
  what_if: WhatIf,
  timeline: [Step],
  count: Int,
  fact: Fact,
) {
  require is_timeline(story, what_if, timeline) and 0 <= count <= timeline.size
  require every at in 0..count { not touches(timeline[at], fact.topic()) }

  claim stands(told(story.opening, surviving(timeline[..count])), fact)
    == stands(told(story.opening, originals(story.scenes[..count], what_if.own)), fact)

  if count == 0 { return }
  untouched_facts_agree(story, what_if, timeline, count - 1, fact)
  step = timeline[count - 1]
  revised = told(story.opening, surviving(timeline[..count - 1]))
  original = told(story.opening, originals(story.scenes[..count - 1], what_if.own))
  prove told(story.opening, surviving(timeline[..count])) == told(revised, step.told)
  if step.is_own {
    other_scenes_change_nothing(revised, step.told, fact)
  } else if step.fate is :as_written {
    same_ending_agrees(revised, original, established(step.original), fact)
  } else {
    other_scenes_change_nothing(revised, step.told, fact)
    other_topics_change_nothing(original, established(step.original), fact)
  }
}

proof fn same_ending_agrees(first: [Fact], second: [Fact], ending: [Fact], fact: Fact) {
  require stands(first, fact) == stands(second, fact)

  claim stands(first + ending, fact) == stands(second + ending, fact)

  if ending.size > 0 {
    same_ending_agrees(first, second, ending[..ending.size - 1], fact)
  }
}

proof fn other_scenes_change_nothing(history: [Fact], scenes: [Scene], fact: Fact) {
  require every scene in scenes { not scene.bears_on(fact.topic()) }

  claim stands(told(history, scenes), fact) == stands(history, fact)

  if scenes.last() is some(last) {
    other_scenes_change_nothing(history, scenes[..scenes.size - 1], fact)
    other_topics_change_nothing(told(history, scenes[..scenes.size - 1]), established(last), fact)
  }
}

proof fn other_topics_change_nothing(history: [Fact], ending: [Fact], fact: Fact) {
  require every other in ending { other.topic() != fact.topic() }

  claim stands(history + ending, fact) == stands(history, fact)

  if ending.size > 0 {
    other_topics_change_nothing(history, ending[..ending.size - 1], fact)
  }
}
