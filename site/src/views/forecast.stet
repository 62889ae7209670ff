// Which scenes an answer, or a scene of the writer's, would save or put in doubt.
import ../rules/outline { retitled }
import ../rules/steps { Step, newly }
import ../rules/wording { listed, quoted }
import ../store

pub view Forecast(before: [Step], after: [Step]) {
  live story = retitled(store.saga, after)
  live saved = newly(:as_written, before, after).map(id => quoted(@story, id))
  live doubted = newly(:in_doubt, before, after).map(id => quoted(@story, id))

  if not @saved.is_empty() {
    <p><b class="is-new_scene">"Saves"</b>" {listed(@saved)}."</p>
  }
  if @doubted.is_empty() {
    <p>"Raises no new questions."</p>
  } else {
    <p><b class="is-in_doubt">"Puts in doubt"</b>" {listed(@doubted)}."</p>
  }
}
