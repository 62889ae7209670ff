// A field for several facts, which are picked by typing a few of their words.
import json
import text_search
import widgets/combobox { MultiSelect, Option }
import ../rules/facts { Fact, latest }
import ../rules/titles { Titles }
import ../rules/wording { as_need, as_outcome }

// A large cast has thousands of possible facts, and typing narrows them down.
const most_offered = 60

pub type Phrasing = need | outcome

pub view FactSelect(
  titles: Titles,
  label: Str,
  phrasing: Phrasing,
  offered: [Fact],
  edit chosen: List<Fact>,
) {
  var search = ""

  fn option(fact: Fact) -> Option {
    words = match phrasing {
      :need => as_need(titles, fact)
      :outcome => as_outcome(titles, fact)
    }

    Option { value: json.encode(fact), label: words }
  }

  // A new fact replaces any that it contradicts.
  fn choose(options: [Option]) {
    picked = options.filter_map(it => json.try_decode<Fact>(it.value))
    @chosen = picked.filter(fact => latest(picked, fact.topic()) == fact)
  }

  live all = offered.map(fact => option(fact))
  live matches =
    @all.filter(it => @search.words().all(word => text_search.contains(it.label, word)))

  <div class="picker">
    <b aria-hidden="true">{label}</b>
    <MultiSelect
      aria-label={label}
      placeholder="Type a name, an object or a secret"
      no_options="Nothing in the story matches that."
      chosen={@chosen.map(fact => option(fact))}
      options={@matches[..min(@matches.size, most_offered)]}
      on.search={@search = value}
      on.change={choose(value)}
    />
  </div>
}
