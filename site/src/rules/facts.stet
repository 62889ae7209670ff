// What can be so at one moment of a story. A history is the list of facts that the story has
// established so far, and on each topic the latest one counts.
import json { Json }

// People, objects and secrets go by their names, so a fact can be put into words as it is.
pub type Name = Text
pub type SceneId = Int

pub type Fact =
  | alive(person: Name)
  | dead(person: Name)
  | holds(person: Name, object: Name)
  | unclaimed(object: Name)
  | knows(person: Name, secret: Name)
  | unaware(person: Name, secret: Name)
  | happened(scene: SceneId)

pub Fact is Json

// Facts on the same topic rule each other out.
pub type Topic =
  | life(person: Name)
  | holder(object: Name)
  | knowledge(person: Name, secret: Name)
  | event(scene: SceneId)

pub fn Fact.topic(self) -> Topic {
  match self {
    :alive(person) | :dead(person) => :life(person)
    :holds(_, object) | :unclaimed(object) => :holder(object)
    :knows(person, secret) | :unaware(person, secret) => :knowledge(person, secret)
    :happened(scene) => :event(scene)
  }
}

pub fn Fact.person(self) -> Name? {
  match self {
    :alive(person) | :dead(person) => person
    :holds(person, _) | :knows(person, _) | :unaware(person, _) => person
    :unclaimed(_) | :happened(_) => none
  }
}

// Until a story says otherwise, people are alive, hold nothing and know nothing.
pub fn Fact.is_assumed(self) -> Bool { self is :alive(_) | :unclaimed(_) | :unaware(_, _) }

pub fn latest(history: [Fact], topic: Topic) -> Fact? {
  history.last_where(fact => fact.topic() == topic)
}

pub spec fn stands(history: [Fact], fact: Fact) -> Bool {
  last = history.last() else return fact.is_assumed()
  if last.topic() == fact.topic() {
    last == fact
  } else {
    stands(history[..history.size - 1], fact)
  }
}

pub fn is_true(history: [Fact], fact: Fact) -> Bool {
  claim result == stands(history, fact)

  topic = fact.topic()
  for entry in reverse history {
    if entry.topic() == topic { return entry == fact }
  }

  fact.is_assumed()
}

pub fn holder_of(history: [Fact], object: Str) -> Name? {
  (try latest(history, :holder(object))).person()
}

// Nobody knows a secret unless the story has had them learn it.
pub proof fn secrets_are_learned(history: [Fact], person: Name, secret: Name) {
  claim if stands(history, :knows(person, secret)) { history.has(:knows(person, secret)) }
}

// Whoever holds an object came by it in the story, and nobody else holds it too.
pub proof fn objects_have_one_holder(history: [Fact], person: Name, other: Name, object: Name) {
  require stands(history, :holds(person, object))

  claim history.has(:holds(person, object))
  claim other == person or not stands(history, :holds(other, object))
}
