// Players come, go, type and pause at two tables, beside a plain model of when each is cleared.
import server/scenarios { close, wait, write_bytes }
import ../main { with_server }
import ../testing/client { expect_cleared, receive, send }

type Person = ann | bob | cy
type Room = den | attic

// None of these lines changes who sits where.
type Chatter = blank | message | help | nonsense | too_long | refused_join
type Action = join(Room) | say(Chatter) | leave | hang_up

// Pauses are multiples of seven minutes, so the seconds that an action takes never matter.
type Sevens = Int where 1 <= it <= 9
type Step = act(Person, Action) | pause(Sevens)
type Steps = List<Step> where it.size <= 12

data ModelTable { seated: List<Person> = [], quiet_for: Duration = 0s }

fn pause_beside_model(edit tables: List<ModelTable>, time: Duration) {
  wait(time)
  for edit model in tables {
    model.quiet_for += time
    if model.quiet_for < 1h { continue }
    for person in model.seated { expect_cleared(person.name) }
    model = ModelTable {}
  }
}

fn act_beside_model(edit tables: List<ModelTable>, person: Person, action: Action) {
  line: Text? = match action {
    :join(room) => "join {room.name} {person.name}"
    :say(:blank) => ""
    :say(:message) => "say hello"
    :say(:help) => "help"
    :say(:nonsense) => "dance"
    :say(:too_long) => "x".repeat(300)
    :say(:refused_join) => if tables[0].seated.is_empty() {
      "join den"
    } else {
      "join den mal plumtree7"
    }
    :leave => "leave"
    :hang_up => none
  }

  _ = if line is some(text) { send(person.name, text) } else { receive(person.name) }

  if edit tables.first_where(model => model.seated.has(person)) is some(model) {
    if line is not none { model.quiet_for = 0s }
    if action is :leave | :hang_up { model.seated.retain(other => other != person) }
  } else if action is :join(room) {
    tables[Int(room)] = ModelTable { seated: tables[Int(room)].seated + [person] }
  }

  // A client with no seat wouldn't outlast a pause, so it connects afresh for each action.
  if not tables.any(model => model.seated.has(person)) { close(person.name) }
}

// Each table must be cleared just when the model's is, and the last pause outlasts them all.
fn compare_quiet_tables(steps: [Step]) {
  with_server(() => {
    var tables = List.filled(2, ModelTable {})
    for step in steps + [Step.pause(9)] {
      match step {
        :pause(sevens) => pause_beside_model(edit tables, 7m * sevens)
        :act(person, action) => act_beside_model(edit tables, person, action)
      }

      for person in tables.flat_map(model => model.seated) {
        expect not write_bytes(person.name, "", 100ms).is_closed()
      }
    }
  })
}

test "a table goes an hour after its players' last line, and no sooner" (steps: Steps)
    with scenarios {
  compare_quiet_tables([Step.act(:ann, :join(:den)), :act(:bob, :join(:den)), :pause(5)] + steps)
}

test "any line from a player keeps the table, and nothing else does" with scenarios {
  actions = Chatter.all.map(chatter => Action.say(chatter)) + [:join(:den), :leave, :hang_up]
  compare_quiet_tables([
    :act(:ann, :join(:den)),
    :act(:bob, :join(:den)),
    :pause(5),
    :act(each(Person.bob, :cy), each(actions)),
    :pause(5),
  ])
}
