// A timeline laid out for reading, with one entry for each scene, whether it's kept, cut or new.
import ./facts { SceneId }
import ./saga { Saga }
import ./scenes { Scene }
import ./steps { Fate, Step }
import ./timeline { surviving }

pub table Mark | label: Str {
  as_written   | "As written"
  altered      | "The change"
  in_doubt     | "In doubt"
  waiting      | "At risk"
  recast       | "Recast"
  supplied     | "New cause"
  new_scene    | "New scene"
  dropped      | "Dropped"
}

pub fn mark_of(fate: Fate) -> Mark {
  claim (result == :as_written) == (fate is :as_written) and result != :new_scene

  match fate {
    :as_written => :as_written
    :altered => :altered
    :in_doubt => :in_doubt
    :waiting => :waiting
    :settled(:drop) => :dropped
    :settled(:recast(_)) => :recast
    :settled(:supply(_)) => :supplied
  }
}

pub const own_label = "Your scene"

// For a new scene that supplies a cause, `original` is the scene that it leads up to.
pub data Entry {
  original: SceneId,
  scene: Scene,
  mark: Mark,
  is_told: Bool = true,
  is_own: Bool = false,
}

// What to say of it, which is nothing for an original that stands as written.
pub fn Entry.labels(self) -> List<Text> {
  var labels = List<Text>()
  if @is_own { labels.push(own_label) }
  if @mark != :as_written { labels.push(@mark.label) }
  labels
}

pub fn entries(timeline: [Step]) -> List<Entry> {
  // What's shown as told is the revised story, with no scene added, lost or moved.
  claim told_scenes(result) == surviving(timeline)

  // Each scene of the story's or the writer's is listed once, in its place, and marked with its
  // fate.
  claim marked_originals(result) == timeline.map(step => (step.original.id, mark_of(step.fate)))

  var found = List<Entry>()
  for step in timeline { found.append(entries_of(step)) }
  found
}

fn entries_of(step: Step) -> List<Entry> {
  claim told_scenes(result) == step.told
  claim marked_originals(result) == [(step.original.id, mark_of(step.fate))]

  original = step.original.id
  leading_up = step.bridges().map(scene => Entry { original, scene, mark: :new_scene })
  own = Entry {
    original,
    scene: step.scene(),
    mark: mark_of(step.fate),
    is_told: not step.told.is_empty(),
    is_own: step.is_own,
  }

  leading_up + [own]
}

pub spec fn told_scenes(all: [Entry]) -> [Scene] {
  all.filter(entry => entry.is_told).map(entry => entry.scene)
}

pub spec fn marked_originals(all: [Entry]) -> [(SceneId, Mark)] {
  all.filter(entry => entry.mark != :new_scene).map(entry => (entry.original, entry.mark))
}

pub fn original_entries(saga: Saga) -> List<Entry> {
  saga.scenes.map(scene => Entry { original: scene.id, scene, mark: :as_written })
}

pub data Chapter { key number: Int, entries: List<Entry> }

pub fn chapters(all: [Entry]) -> List<Chapter> {
  // Putting headings on the list moves nothing.
  claim result.flat_map(chapter => chapter.entries) == all
  claim every chapter in result {
    every entry in chapter.entries { entry.scene.chapter == chapter.number }
  }

  runs = all.chunks_by(entry => entry.scene.chapter)
  found = runs.map(run => Chapter { number: run[0].scene.chapter, entries: run })
  proof flat_map_same(found, chapter => chapter.entries, runs, run => run)
  found
}
