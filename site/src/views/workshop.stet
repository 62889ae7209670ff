// The screen on which one what-if is followed through the story.
import icons { Icon }
import ../rules/facts { SceneId }
import ../rules/outline { Entry, Mark, entries, own_label }
import ../rules/steps { position_in }
import ../rules/storylines { ripples, thread_of }
import ../rules/timeline { follow }
import ../rules/titles { written_titles }
import ../rules/visit { Visit }
import ../rules/what_if { WhatIf }
import ../rules/wording { obstacle_text, question }
import ../store
import ./advice_card { AdviceCard }
import ./own_scene_dialog { OwnSceneDialog, Writing, new_scene_after }
import ./particulars { Particulars }
import ./picking { unsettled_picks }
import ./scene_card { SceneCard }
import ./scene_list { SceneList }
import ./story_map { StoryMap }

pub view Workshop(id: Int) {
  // The form is drawn out here so that it stays open if another tab's edit stops the what-if.
  var writing: Writing? = none

  live unsettled = unsettled_picks()

  <main class="screen">
    if store.book.what_if(id) is some(what_if) {
      <hgroup>
        <p class="kicker">{store.saga.title}</p>
        <h1>{question(store.saga, what_if.change)}</h1>
      </hgroup>
      if what_if.change.obstacle(store.saga) is some(obstacle) {
        <p class="alert warning">
          "This can't be followed just now. {obstacle_text(store.original_titles, obstacle)}"
        </p>
        <OwnScenes what_if={what_if} on.write={@writing = value}/>
      } else {
        <Revision what_if={what_if} unsettled={@unsettled} on.write={@writing = value}/>
      }
      if @writing is some(writing) {
        <OwnSceneDialog what_if={what_if} writing={writing} on.close={@writing = none}/>
      }
    } else {
      <h1>"That what-if isn't in this notebook"</h1>
      <p><a href="/">"Choose another"</a></p>
    }
  </main>
}

// The writer's scenes as she wrote them, for when there's no timeline to show them in.
view OwnScenes(what_if: WhatIf, on.write: Writing) {
  live titles = written_titles(what_if.story(store.saga))

  for title in @titles.all {
    scene = what_if.own_scene(title.id) else continue
    <article class="leaf own-scene is-own">
      <div class="row">
        <h2>{scene.title}</h2>
        <span class="mark">{own_label}</span>
        <button
          class="ghost icon small end"
          aria-label="Edit {scene.title}"
          on.click={on.write(Writing { scene })}
        >
          <Icon name={icons.pencil}/>
        </button>
      </div>
      if not scene.summary.is_empty() { <p class="preview">{scene.summary}</p> }
      <Particulars titles={@titles} scene={scene} original={scene}/>
    </article>
  }
}

view Revision(what_if: WhatIf, unsettled: unsettled_picks, on.write: Writing) {
  // The scene that the writer went to. Without one, the page stays on the one that she's picking
  // causes for, or else visits the first that's in doubt.
  var opened: SceneId? = none

  live timeline = follow(store.saga, what_if)
  live all = entries(@timeline)
  live position = if @opened is some(id) and position_in(@timeline, id) is some(at) {
    some(at)
  } else if unsettled.at_hand is some(id)
      and position_in(@timeline, id) is some(at)
      and @timeline[at].fate is :in_doubt {
    some(at)
  } else {
    @timeline.find_where(step => step.fate is :in_doubt)
  }

  live visit = @position.map(at => Visit(store.saga, what_if, @timeline, at))
  live current = @visit.map(it => it.id())
  live arcs = ripples(@timeline)
  live at_issue = if @visit is some(visit) {
    visit.step().doubts.filter_map(thread_of).first()
  } else {
    none
  }

  fn open(id: SceneId?) {
    @opened = id
    unsettled.look_away()
    Window.focus("desk")
    Window.scroll_into_view("desk-top")
  }

  <StoryMap all={@all} arcs={@arcs} current={@current} at_issue={@at_issue} on.open={open(value)}>
    <Tally all={@all}/>
  </StoryMap>
  <div class="workshop">
    <div id="desk" tabindex="-1">
      <div id="desk-top"></div>
      if @visit is some(visit) {
        <SceneCard
          key={@current}
          visit={visit}
          unsettled={unsettled}
          on.open={open(value)}
          on.write={on.write(value)}
          on.done={open(none)}
        />
      } else {
        <AdviceCard
          title={question(store.saga, what_if.change)}
          timeline={@timeline}
          on.open={open(value)}
        />
      }
    </div>
    <SceneList
      all={@all}
      current={@current}
      on.open={open(value)}
      on.add={on.write(new_scene_after(what_if.change.scene))}
    />
  </div>
}

// How many scenes have each mark, which is also the key to the colors.
view Tally(all: [Entry]) {
  <ul class="tally" aria-label="Scenes">
    for mark in Mark.all {
      count = all.count(entry => entry.mark == mark)
      if count > 0 {
        <li class="mark is-{mark.name}">"{mark.label} " <b>"{count}"</b></li>
      }
    }
    own_count = all.count(entry => entry.is_own)
    if own_count > 0 {
      <li class="mark is-own">"Your scenes " <b>"{own_count}"</b></li>
    }
  </ul>
}
