// A field for several of the story's people.
import text_search
import widgets/combobox { MultiSelect, Option }
import ../rules/facts { Name }
import ../store

fn options(people: [Name]) -> List<Option> {
  people.map(name => Option { value: name, label: name })
}

pub view PeopleSelect(label: Str, edit chosen: List<Name>) {
  var search = ""

  <div class="picker">
    <b aria-hidden="true">{label}</b>
    <MultiSelect
      aria-label={label}
      placeholder="Type a name"
      no_options="Nobody in the story matches that."
      chosen={options(@chosen)}
      options={options(store.saga.people.filter(name => text_search.contains(name, @search)))}
      on.search={@search = value}
      on.change={@chosen = value.map(option => option.value)}
    />
  </div>
}
