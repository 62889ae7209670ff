// The story's people, objects and secrets, and the form for adding or editing one.
import icons { Icon }
import widgets/dialog
import ../rules/facts { Name }
import ../rules/names { Kind, first_keepers, is_in_use, is_taken, names_of, remove_name, save_name }
import ../rules/wording { capitalized, listed }
import ../store
import ./people_select { PeopleSelect }
import ./stale_warning { StaleWarning }

table heading(kind: Kind) -> Str {
  :person => "People"
  :object => "Objects"
  :secret => "Secrets"
}

table hint(kind: Kind) -> Str {
  :person => "The name that the scenes use"
  :object => "As in “Nessa has …”"
  :secret => "As in “Nessa knows …”"
}

pub view NameLists() {
  fn retitle(title: Str) {
    if not title.is_blank() { _ = store.change(book => book.saga.title = title.trim()) }
  }

  <aside>
    <label>"The story's title" <input value={store.saga.title} on.change={retitle(value)}/></label>
    for kind in Kind.all { <NameList kind={kind}/> }
  </aside>
}

view NameList(kind: Kind) {
  var is_adding = false
  var editing: Name? = none

  <section class="{kind.name}-list">
    <div class="row">
      <h2>{heading(kind)}</h2>
      <button class="ghost small end" on.click={@is_adding = true}>
        <Icon name={icons.plus}/>"New {kind.name}"
      </button>
    </div>
    <ul>
      for name in names_of(store.saga, kind) {
        keepers = first_keepers(store.saga, kind, name)
        <li>
          <button class="small" on.click={@editing = name}>{capitalized(name)}</button>
          if not keepers.is_empty() { <small class="muted">"starts with {listed(keepers)}"</small> }
        </li>
      }
    </ul>
    if @is_adding {
      <NameDialog kind={kind} existing={none} on.close={@is_adding = false}/>
    }
    if @editing is some(name) {
      <NameDialog kind={kind} existing={name} on.close={@editing = none}/>
    }
  </section>
}

view NameDialog(kind: Kind, existing: Name?, on.close) {
  var typed: Text = existing else ""
  var opened_with = first_keepers(store.saga, kind, existing else "")
  var keepers = copy @opened_with

  live is_stale = existing is some(listed_name)
    and (not names_of(store.saga, kind).has(listed_name)
      or first_keepers(store.saga, kind, listed_name) != @opened_with)
  live name: Text = @typed.trim()
  live clashes = is_taken(store.saga, kind, @name, existing)

  fn save() {
    if store.change(book => save_name(edit book, kind, existing, @name, @keepers)) { on.close() }
  }

  fn delete(deleted: Str) {
    if store.change(book => remove_name(edit book, kind, deleted)) { on.close() }
  }

  <dialog.Dialog aria-label={capitalized(kind.name)} on.close={on.close()}>
    <form on.submit={save()}>
      <h2>
        if existing is none { "A new {kind.name}" } else { "Edit this {kind.name}" }
      </h2>
      <label>"Name" <input autofocus placeholder={hint(kind)} value={edit @typed}/></label>
      if @clashes { <p class="danger">"Another {kind.name} has that name."</p> }
      if kind == :object {
        <label>
          "Who has it at the start"
          <select
            value={@keepers.first() else ""}
            on.change={@keepers = store.saga.people.filter(it => it == value)}
          >
            <option value="">"Nobody"</option>
            for person in store.saga.people { <option value={person}>{person}</option> }
          </select>
        </label>
      }
      if kind == :secret {
        <PeopleSelect label="Who knows it at the start" chosen={edit @keepers}/>
      }
      if @is_stale { <StaleWarning/> }
      <div class="row">
        if existing is some(previous) {
          if is_in_use(store.book, kind, previous) {
            <small class="muted">"In use, so it can't be deleted."</small>
          } else {
            <button type="button" class="danger" on.click={delete(previous)}>"Delete"</button>
          }
        }
        <button type="button" class="end" on.click={on.close()}>"Cancel"</button>
        <button class="primary" disabled={@name.is_blank() or @clashes}>"Save"</button>
      </div>
    </form>
  </dialog.Dialog>
}
