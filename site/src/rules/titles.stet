// What each scene is called. Recasting can change a title, so whatever quotes a scene has to be
// given either the titles as they were written or those of a revised timeline.
import ./facts { SceneId }
import ./saga { Saga }
import ./steps { Step }

pub data Title { key id: SceneId, text: Text }

// They're in the story's order.
pub type Titles { pub readonly all: List<Title> }

// For the original story, or for a what-if that can't be followed.
pub fn written_titles(story: Saga) -> Titles {
  Titles { all: story.scenes.map(scene => Title { id: scene.id, text: scene.title }) }
}

pub fn revised_titles(timeline: [Step]) -> Titles {
  Titles { all: timeline.map(step => Title { id: step.original.id, text: step.scene().title }) }
}

pub fn Titles.quoted(self, id: SceneId) -> Text {
  title = @all.first_where(it => it.id == id) else return "a deleted scene"
  "“{title.text}”"
}
