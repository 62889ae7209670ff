// A scene's cast, needs and outcomes, with any of the original's outcomes that it has lost.
import ../rules/scenes { Scene }
import ../rules/titles { Titles }
import ../rules/wording { as_need, as_outcome, listed }

pub view Particulars(titles: Titles, scene: Scene, original: Scene) {
  <dl class="particulars">
    <div>
      <dt>"Who's in it"</dt>
      <dd>
        if scene.cast.is_empty() { "Nobody" } else { {listed(scene.cast)} }
      </dd>
    </div>
    <div>
      <dt>"What it needs"</dt>
      for at, need in scene.needs key at { <dd>{as_need(titles, need)}</dd> }
      if scene.needs.is_empty() { <dd>"Nothing more"</dd> }
    </div>
    <div>
      <dt>"What comes of it"</dt>
      for at, outcome in original.outcomes key at {
        if not scene.outcomes.has(outcome) {
          <dd><del>{as_outcome(titles, outcome)}</del></dd>
        }
      }
      for at, outcome in scene.outcomes key at { <dd>{as_outcome(titles, outcome)}</dd> }
      if original.outcomes.is_empty() and scene.outcomes.is_empty() {
        <dd>"Only that it happened"</dd>
      }
    </div>
  </dl>
}
