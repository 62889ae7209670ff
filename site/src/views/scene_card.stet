// One scene of a what-if: what has become of it, why, and what the writer can do about it.
import icons { Icon }
import ../rules/answering { reopened }
import ../rules/choices { Choice }
import ../rules/facts { SceneId }
import ../rules/outline { mark_of, own_label }
import ../rules/own_edits { places }
import ../rules/steps { Step, own_providers, to_blame, unsettled_by }
import ../rules/timeline { follow }
import ../rules/visit { Visit }
import ../rules/wording { as_need, choice_text, instead }
import ../store
import ./answer_dialog { AnswerDialog }
import ./answer_form { AnswerForm }
import ./erasures { Erasures }
import ./own_scene_dialog { Writing, new_scene_after }
import ./particulars { Particulars }
import ./picking { unsettled_picks }

pub view SceneCard(
  visit: Visit,
  unsettled: unsettled_picks,
  on.open: SceneId,
  on.write: Writing,
  on.done,
) {
  // The form is drawn out here so that it stays open if another tab takes the answer back.
  var editing: Choice? = none

  <article class="leaf scene-card is-{mark_of(visit.step().fate).name}">
    step = visit.step()
    <header>
      <p class="kicker">"Chapter {step.original.chapter}"</p>
      if step.is_own { <span class="mark is-own">{own_label}</span> }
      <span class="mark">{mark_of(step.fate).label}</span>
      if step.fate is not :in_doubt {
        <button class="ghost small" on.click={on.done()}>
          "Carry on" <Icon name={icons.arrow_right}/>
        </button>
      }
    </header>
    <h2>{step.scene().title}</h2>
    if not step.original.summary.is_empty() {
      <p class="summary">
        if step.fate is :altered { "In the original: " } {step.scene().summary}
      </p>
    }
    <Doubts visit={visit} on.open={on.open(value)}/>
    match step.fate {
      :as_written | :altered => {
        if step.told.is_empty() {
          <p>"In your version, this never happens."</p>
        } else {
          <Particulars titles={visit.titles} scene={step.scene()} original={step.original}/>
        }
        <Links
          heading="It gets what it needs from"
          linked={own_providers(visit.before(), step.original)}
          on.open={on.open(value)}
        />
      }
      :in_doubt => <AnswerForm
        key={step.doubts}
        visit={visit}
        unsettled={unsettled}
        on.done={on.done()}
      />
      :waiting => <Links
        heading="It may yet stand as written, but that waits for your answer on"
        linked={visit.timeline.filter(
          it => it.fate is :in_doubt and step.relies_on.has(it.original.id)
        )}
        on.open={on.open(value)}
      />
      :settled(choice) => <Settled
        visit={visit}
        choice={choice}
        on.open={on.open(value)}
        on.amend={@editing = choice}
      />
    }
    if not places(visit.timeline[..=visit.at]).is_empty() {
      <footer class="row">
        if visit.what_if.own_scene(step.original.id) is some(scene) {
          <button class="ghost small" on.click={on.write(Writing { scene })}>
            <Icon name={icons.pencil}/>"Edit this scene"
          </button>
        }
        <button class="ghost small" on.click={on.write(new_scene_after(step.original.id))}>
          <Icon name={icons.plus}/>"Add a scene after this"
        </button>
      </footer>
    }
  </article>
  if @editing is some(given) {
    <AnswerDialog visit={visit} given={given} on.close={@editing = none}/>
  }
}

view Doubts(visit: Visit, on.open: SceneId) {
  for at, need in visit.step().doubts key at {
    <dl class="doubt">
      <div><dt>"It needed"</dt><dd>{as_need(visit.titles, need)}</dd></div>
      <div><dt>"But now"</dt><dd class="instead">{instead(need, visit.history)}</dd></div>
      if to_blame(visit.before(), need) is some(source) {
        <div>
          <dt>"Because of"</dt>
          <dd><SceneLink step={visit.timeline[source]} on.open={on.open(value)}/></dd>
        </div>
      }
    </dl>
  }
}

view Settled(visit: Visit, choice: Choice, on.open: SceneId, on.amend) {
  live taken_back = reopened(store.saga, visit.what_if, visit.id())
  live reliant = unsettled_by(visit.id(), visit.timeline, follow(store.saga, @taken_back))

  fn revise() {
    revised = copy @taken_back
    if store.change(book => book.update(revised)) { on.open(visit.id()) }
  }

  <div class="answer">
    <h3>"Your answer"</h3>
    <p>{choice_text(visit.titles, choice)}</p>
    for at, bridge in visit.step().bridges() key at {
      <p>
        <span class="mark is-new_scene">"New scene"</span>" "
        <i>{bridge.title}</i>
        ". {bridge.summary}"
      </p>
    }
  </div>
  <Links
    heading="These rely on it, and revising it reopens them"
    linked={@reliant}
    on.open={on.open(value)}
  />
  <Erasures deed="Revising" visit={visit} updated={@taken_back}/>
  <div class="row">
    if choice is not :drop {
      <button on.click={on.amend()}><Icon name={icons.pencil}/>"Edit this answer"</button>
    }
    <button on.click={revise()}><Icon name={icons.rotate_ccw}/>"Revise this answer"</button>
  </div>
}

view Links(heading: Str, linked: [Step], on.open: SceneId) {
  if not linked.is_empty() {
    <div class="links">
      <h3>{heading}</h3>
      <ul>
        for step in linked key step.original.id {
          <li><SceneLink step={step} on.open={on.open(value)}/></li>
        }
      </ul>
    </div>
  }
}

view SceneLink(step: Step, on.open: SceneId) {
  <button class="link" on.click={on.open(step.original.id)}>{step.scene().title}</button>
  " "
  if step.is_own { <span class="mark is-own">{own_label}</span>" " }
  <span class="mark is-{mark_of(step.fate).name}">{mark_of(step.fate).label}</span>
}
