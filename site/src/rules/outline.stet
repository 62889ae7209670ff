// A timeline laid out for reading, with one entry for each scene, whether it's kept, cut or new.
import ./facts { SceneId }
import ./saga { Saga }
import ./scenes { Scene }
import ./steps { Fate, Step }

pub table Mark | label: Str {
  as_written   | "As written"
  altered      | "The change"
  in_doubt     | "In doubt"
  waiting      | "At risk"
  recast       | "Recast"
  supplied     | "New cause"
  new_scene    | "New scene"
  dropped      | "Dropped"
}

pub fn mark_of(fate: Fate) -> Mark {
  match fate {
    :as_written => :as_written
    :altered => :altered
    :in_doubt => :in_doubt
    :waiting => :waiting
    :settled(:drop) => :dropped
    :settled(:recast(_)) => :recast
    :settled(:supply(_)) => :supplied
  }
}

// For a new scene, `original` is the scene that it leads up to.
pub data Entry { original: SceneId, scene: Scene, mark: Mark, is_told: Bool = true }

pub fn entries(timeline: [Step]) -> List<Entry> {
  var found = List<Entry>()
  for step in timeline {
    original = step.original.id
    for scene in step.bridges() { found.push(Entry { original, scene, mark: :new_scene }) }
    found.push(Entry {
      original,
      scene: step.scene(),
      mark: mark_of(step.fate),
      is_told: not step.told.is_empty(),
    })
  }

  found
}

pub fn original_entries(saga: Saga) -> List<Entry> {
  saga.scenes.map(scene => Entry { original: scene.id, scene, mark: :as_written })
}

pub data Chapter { key number: Int, entries: List<Entry> }

pub fn chapters(all: [Entry]) -> List<Chapter> {
  var grouped = Map<Int, List<Entry>>()
  for entry in all { grouped.get_or_insert(entry.scene.chapter, []).push(entry) }
  grouped.map((number, members) => Chapter { number, entries: members })
}
