// The data behind the story map, which has a lane for each person and a column for each scene.
import ./facts { Fact, Name, is_true }
import ./outline { Entry, Mark, mark_of }
import ./saga { Saga }
import ./scenes { distinct }
import ./steps { Step, to_blame }

// An object or a secret, to follow from lane to lane.
pub type Thread = object(Name) | secret(Name)

pub fn threads(saga: Saga) -> List<Thread> {
  saga.objects.map(name => Thread.object(name)) + saga.secrets.map(name => Thread.secret(name))
}

pub fn thread_of(fact: Fact) -> Thread? {
  match fact.topic() {
    :holder(object) => :object(object)
    :knowledge(_, secret) => :secret(secret)
    :life(_) | :event(_) => none
  }
}

pub type Line = dead | living | carrying
pub data Cell { before: Line, after: Line, is_present: Bool }
pub data Column { entry: Entry, cells: List<Cell> }

fn line(history: [Fact], person: Str, thread: Thread?) -> Line {
  if is_true(history, :dead(person)) { return :dead }
  is_carrying = match thread {
    some(:object(name)) => is_true(history, :holds(person, name))
    some(:secret(name)) => is_true(history, :knows(person, name))
    none => false
  }

  if is_carrying { :carrying } else { :living }
}

pub fn columns(saga: Saga, all: [Entry], thread: Thread?) -> List<Column> {
  var history = copy saga.opening, found = List<Column>()
  var before = saga.people.map(person => line(history, person, thread))
  for entry in all {
    if entry.is_told { history.extend(entry.scene.outcomes) }
    after = saga.people.map(person => line(history, person, thread))
    cells = List.filled_by(saga.people.size, lane => Cell {
      before: before[lane],
      after: after[lane],
      is_present: entry.scene.cast.has(saga.people[lane]),
    })

    found.push(Column { entry, cells })
    before = after
  }

  found
}

// A doubt spreading from one column to a later one, which has this mark.
pub data Ripple { from: Int, to: Int, mark: Mark }

pub fn ripples(timeline: [Step]) -> List<Ripple> {
  var column_of = List<Int>(), found = List<Ripple>()
  for at, step in timeline {
    to = (column_of.last() else -1) + 1 + step.bridges().size
    column_of.push(to)
    for source in distinct(step.doubts.filter_map(need => to_blame(timeline[..at], need))) {
      found.push(Ripple { from: column_of[source], to, mark: mark_of(step.fate) })
    }
  }

  found
}
