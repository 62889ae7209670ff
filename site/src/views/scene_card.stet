// One scene of a what-if: what has become of it, why, and what the writer can do about it.
import icons { Icon }
import ../rules/answering { reopened }
import ../rules/choices { Choice }
import ../rules/facts { Fact, SceneId }
import ../rules/outline { mark_of }
import ../rules/steps { Step, sources, unsettled_by }
import ../rules/timeline { follow, revised_history }
import ../rules/what_if { WhatIf }
import ../rules/wording { as_need, as_outcome, choice_text, instead, listed }
import ../store
import ./answer_form { AnswerForm }

pub view SceneCard(draft: WhatIf, followed: [Step], at: Int, on.open: SceneId, on.done) {
  <article class="leaf scene-card is-{mark_of(followed[at].fate).name}">
    step = followed[at]
    <header>
      <p class="kicker">"Chapter {step.original.chapter}"</p>
      <span class="mark">{mark_of(step.fate).label}</span>
      if step.fate is not :in_doubt {
        <button class="ghost small" on.click={on.done()}>
          "Carry on" <Icon name={icons.arrow_right}/>
        </button>
      }
    </header>
    <h2>{step.scene().title}</h2>
    if not step.original.summary.is_empty() {
      <p class="summary">
        if step.fate is :altered { "In the original: " } {step.scene().summary}
      </p>
    }
    <Doubts before={followed[..at]} doubts={step.doubts} on.open={on.open(value)}/>
    match step.fate {
      :as_written | :altered => <Particulars step={step}/>
      :in_doubt => <AnswerForm
        key={step.doubts}
        draft={draft}
        followed={followed}
        at={at}
        on.done={on.done()}
      />
      :waiting => <Links
        heading="It may yet stand as written, but that waits for your answer on"
        linked={followed.filter(it => it.fate is :in_doubt and step.relies_on.has(it.original.id))}
        on.open={on.open(value)}
      />
      :settled(choice) => <Settled
        draft={draft}
        followed={followed}
        step={step}
        choice={choice}
        on.open={on.open(value)}
      />
    }
  </article>
}

view Doubts(before: [Step], doubts: [Fact], on.open: SceneId) {
  live history = revised_history(store.saga, before)

  for at, need in doubts key at {
    <dl class="doubt">
      <div><dt>"It needed"</dt><dd>{as_need(store.saga, need)}</dd></div>
      <div><dt>"But now"</dt><dd class="instead">{instead(need, @history)}</dd></div>
      if sources(before, need.topic()).first() is some(source) {
        <div>
          <dt>"Because of"</dt>
          <dd><SceneLink step={before[source]} on.open={on.open(value)}/></dd>
        </div>
      }
    </dl>
  }
}

view Particulars(step: Step) {
  live scene = step.scene()

  if step.told.is_empty() {
    <p>"In your version, this never happens."</p>
  } else {
    <dl class="particulars">
      <div>
        <dt>"Who's in it"</dt>
        <dd>
          if @scene.cast.is_empty() { "Nobody" } else { {listed(@scene.cast)} }
        </dd>
      </div>
      <div>
        <dt>"What it needs"</dt>
        for at, need in @scene.needs key at { <dd>{as_need(store.saga, need)}</dd> }
        if @scene.needs.is_empty() { <dd>"Nothing more"</dd> }
      </div>
      <div>
        <dt>"What comes of it"</dt>
        for at, outcome in step.original.outcomes key at {
          if not @scene.outcomes.has(outcome) {
            <dd><del>{as_outcome(store.saga, outcome)}</del></dd>
          }
        }
        for at, outcome in @scene.outcomes key at { <dd>{as_outcome(store.saga, outcome)}</dd> }
        if step.original.outcomes.is_empty() and @scene.outcomes.is_empty() {
          <dd>"Only that it happened"</dd>
        }
      </div>
    </dl>
  }
}

view Settled(draft: WhatIf, followed: [Step], step: Step, choice: Choice, on.open: SceneId) {
  live taken_back = reopened(store.saga, draft, step.original.id)
  live reliant = unsettled_by(step.original.id, followed, follow(store.saga, @taken_back))

  fn revise() {
    revised = copy @taken_back
    if store.change(book => book.update(revised)) { on.open(step.original.id) }
  }

  <div class="answer">
    <h3>"Your answer"</h3>
    <p>{choice_text(store.saga, choice)}</p>
    for at, bridge in step.bridges() key at {
      <p>
        <span class="mark is-new_scene">"New scene"</span>" "
        <i>{bridge.title}</i>
        ". {bridge.summary}"
      </p>
    }
  </div>
  <Links
    heading="These rely on it, and revising it reopens them"
    linked={@reliant}
    on.open={on.open(value)}
  />
  <p><button on.click={revise()}><Icon name={icons.rotate_ccw}/>"Revise this answer"</button></p>
}

view Links(heading: Str, linked: [Step], on.open: SceneId) {
  if not linked.is_empty() {
    <div class="links">
      <h3>{heading}</h3>
      <ul>
        for step in linked key step.original.id {
          <li><SceneLink step={step} on.open={on.open(value)}/></li>
        }
      </ul>
    </div>
  }
}

view SceneLink(step: Step, on.open: SceneId) {
  <button class="link" on.click={on.open(step.original.id)}>{step.scene().title}</button>
  " "
  <span class="mark is-{mark_of(step.fate).name}">{mark_of(step.fate).label}</span>
}
