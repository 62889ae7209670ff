// Which scenes an answer, or a scene of the writer's, would save or put in doubt.
import ../rules/steps { Step, newly }
import ../rules/titles { revised_titles }
import ../rules/wording { listed }

pub view Forecast(before: [Step], after: [Step]) {
  live titles = revised_titles(after)
  live saved = newly(:as_written, before, after).map(id => @titles.quoted(id))
  live doubted = newly(:in_doubt, before, after).map(id => @titles.quoted(id))

  if not @saved.is_empty() {
    <p><b class="is-new_scene">"Saves"</b>" {listed(@saved)}."</p>
  }
  if @doubted.is_empty() {
    <p>"Raises no new questions."</p>
  } else {
    <p><b class="is-in_doubt">"Puts in doubt"</b>" {listed(@doubted)}."</p>
  }
}
