// The advice that a what-if ends with.
import browser
import icons { Icon }
import widgets/toasts
import ../rules/advice { Job, advise, outline_text }
import ../rules/facts { SceneId }
import ../rules/steps { Step }
import ../store

action copy_outline(text: Text) {
  skip if running

  if await Clipboard.write(text) {
    toasts.show("The outline is copied.", kind: :success)
  } else {
    toasts.show("This browser wouldn't copy it. Try downloading it.", kind: :error)
  }
}

pub view AdviceCard(title: Str, timeline: [Step], on.open: SceneId) {
  live advised = advise(store.saga, timeline)
  live outline = outline_text(store.saga, title, timeline)

  <article class="leaf advice is-new_scene">
    <hgroup>
      <p class="kicker">"No scene is in doubt"</p>
      <h2>
        if @advised.to_write.is_empty() {
          "The story holds without a new scene"
        } else {
          "You have {@advised.to_write.size.with_noun("new scene", "new scenes")} to write"
        }
      </h2>
    </hgroup>
    <div class="row">
      <button class="primary" on.click={copy_outline(@outline)}>
        <Icon name={icons.clipboard}/>"Copy the outline"
      </button>
      <button on.click={Files.download(File([@outline], "outline.md"))}>
        <Icon name={icons.download}/>"Download it"
      </button>
    </div>
    <Jobs
      class="to-write is-new_scene"
      heading="Scenes to write"
      jobs={@advised.to_write}
      on.open={on.open(value)}
    />
    <Jobs
      class="to-rework is-recast"
      heading="Scenes to rework"
      jobs={@advised.to_rework}
      on.open={on.open(value)}
    />
    <Jobs
      class="to-cut is-dropped"
      heading="Scenes to cut"
      jobs={@advised.to_cut}
      on.open={on.open(value)}
    />
    if not @advised.loose_ends.is_empty() {
      <section class="loose-ends is-in_doubt">
        <h3 class="kicker">"Loose ends"</h3>
        <ul>
          for at, note in @advised.loose_ends key at { <li>{note}</li> }
        </ul>
      </section>
    }
  </article>
}

view Jobs(heading: Str, jobs: [Job], on.open: SceneId, ...section) {
  if not jobs.is_empty() {
    <section ...>
      <h3 class="kicker">{heading}</h3>
      <ol>
        for at, job in jobs key at {
          <li>
            <button class="plain" on.click={on.open(job.original)}>{job.title}</button>
            if not job.note.is_empty() { <p class="preview">{job.note}</p> }
            if not job.details.is_empty() { <p class="muted">{job.details.join(" ")}</p> }
          </li>
        }
      </ol>
    </section>
  }
}
