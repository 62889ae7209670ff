// The screen on which one what-if is followed through the story.
import ../rules/facts { SceneId }
import ../rules/outline { Entry, Mark, entries }
import ../rules/timeline { follow }
import ../rules/what_if { WhatIf }
import ../rules/wording { obstacle_text, question }
import ../store
import ./scene_list { SceneList }

pub view Workshop(id: Int) {
  <main class="screen">
    if store.book.what_if(id) is some(draft) {
      <hgroup>
        <p class="kicker">{store.saga.title}</p>
        <h1>{question(store.saga, draft.change)}</h1>
      </hgroup>
      if draft.change.obstacle(store.saga) is some(obstacle) {
        <p class="alert warning">
          "This can't be followed just now. {obstacle_text(store.saga, obstacle)}"
        </p>
      } else {
        <Revision draft={draft}/>
      }
    } else {
      <h1>"That what-if isn't in this notebook"</h1>
      <p><a href="/">"Choose another"</a></p>
    }
  </main>
}

view Revision(draft: WhatIf) {
  live steps = follow(store.saga, draft)
  live all = entries(@steps)

  <Tally all={@all}/>
  <SceneList all={@all}/>
}

// How many scenes have each mark, which is also the key to the colors.
view Tally(all: [Entry]) {
  <ul class="tally" aria-label="Scenes">
    for mark in Mark.all {
      count = all.count(entry => entry.mark == mark)
      if count > 0 {
        <li class="mark is-{mark.name}">"{mark.label} " <b>"{count}"</b></li>
      }
    }
  </ul>
}
