// The fields for a scene's cast, needs and outcomes, whether it's the story's or the writer's.
import ../rules/facts { Fact }
import ../rules/scenes { Scene }
import ../rules/titles { Titles }
import ../store
import ./fact_select { FactSelect }
import ./people_select { PeopleSelect }

// It can need any other scene in `titles` to have happened.
pub view SceneFields(titles: Titles, edit draft: Scene) {
  live possible = store.saga.possible_facts(@draft.cast)
  live causes = titles.all.filter(it => it.id != @draft.id).map(it => Fact.happened(it.id))

  <PeopleSelect label="Who's in it" chosen={edit @draft.cast}/>
  <FactSelect
    titles={titles}
    label="What it needs"
    phrasing={:need}
    offered={@possible + @causes}
    chosen={edit @draft.needs}
  />
  <FactSelect
    titles={titles}
    label="What comes of it"
    phrasing={:outcome}
    offered={@possible}
    chosen={edit @draft.outcomes}
  />
}
