// Who's dead at one place in a story, who has each object and who knows each secret.
import ../rules/facts { Fact, Name, holder_of, is_true }
import ../rules/wording { listed }
import ../store

fn everyone(is_meant: fn(Name) -> Bool) -> Text {
  people = store.saga.people.filter(is_meant)
  if people.is_empty() { "Nobody" } else { listed(people) }
}

pub view Situation(history: [Fact], is_provisional: Bool) {
  <section class="situation" aria-label="How things stand there">
    <dl>
      <dt>"Dead"</dt>
      <dd>{everyone(person => is_true(history, :dead(person)))}</dd>
      for object in store.saga.objects {
        <dt>"Has {object}"</dt>
        <dd>{holder_of(history, object) else "Nobody"}</dd>
      }
      for secret in store.saga.secrets {
        <dt>"Knows {secret}"</dt>
        <dd>{everyone(person => is_true(history, :knows(person, secret)))}</dd>
      }
    </dl>
    if is_provisional {
      <small class="muted">"This leaves out earlier scenes that are still open."</small>
    }
  </section>
}
