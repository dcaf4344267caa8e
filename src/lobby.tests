// Clients come and go at two tables, beside a plain model of who sits where and whose turn it is.
import ./paper { Fold }
import ./testing/drafts { run_on_draft }
import /test/support/key_notice

type Person = ann | bob | cy | dee
type Room = kitchen | porch
type Action = join(Room) | start | fold | look | say | leave | quit | reconnect | rejoin(Room)

data ModelTable {
  seated: List<Person> = [],
  away: List<Person> = [],
  mover: Person? = none,
  folds: Int = 0,
  speakers: List<Person> = [],  // No time passes here, so every message still counts.
}

fn ModelTable.present(self) -> List<Person> { @seated.filter(person => not @away.has(person)) }

fn ModelTable.next_after(self, person: Person) -> Person {
  at = @seated.find(person) else panic("they're seated")
  @seated[(at + 1) % @seated.size]
}

// Returns who should be sent something, or none if the action should be refused.
fn act_in_model(edit tables: List<ModelTable>, person: Person, action: Action) -> List<Person>? {
  place = tables.find_where(model => model.present().has(person))
  if action is :join(room) {
    if place is not none or tables[Int(room)].mover is not none { return none }
    tables[Int(room)].seated.push(person)
    return tables[Int(room)].seated
  }

  if action is :rejoin(room) {
    if place is not none or not tables[Int(room)].away.has(person) { return none }
    tables[Int(room)].away.retain(other => other != person)
    return tables[Int(room)].present()
  }

  if place is none and action is :reconnect { return List<Person>() }
  if place is none and action is :quit { return List.filled(1, person) }
  edit model = tables[try place]
  match action {
    :start if model.mover is none => model.mover = model.seated[0]
    :look if model.mover is not none => return List.filled(1, person)
    :say if model.speakers.count(other => other == person) < 5 => model.speakers.push(person)
    // The pocket map has only three creases to fold rightward, so no round ever ends here.
    :fold if model.mover == person and model.folds < 3 => {
      model.mover = model.next_after(person)
      model.folds += 1
    }
    :reconnect if model.mover is not none => model.away.push(person)
    :leave | :quit | :reconnect => {
      if model.mover == person { model.mover = model.next_after(person) }
      model.seated.retain(other => other != person)
      model.speakers.retain(other => other != person)
      if model.seated.is_empty() { model = ModelTable {} }
      if action is not :reconnect { return model.present() + [person] }
    }
    else => return none
  }

  model.present()
}

// The last key that each person was sent for each table.
type Keys = Map<(Person, Room), Text>

// Returns whether the action was accepted.
fn act(
  edit lobby: Lobby,
  edit client: ClientId,
  person: Person,
  action: Action,
  keys: Keys,
) -> Bool {
  request: Command = match action {
    :join(room) => :join(room.name, person.name, none)
    :start => :start(:pocket, 300)
    :fold => :play(:fold(Fold { direction: :right, line: 0 }))
    :look => :ask(:look)
    :say => :say("Hello")
    :leave => :leave
    :quit => :quit
    :rejoin(room) => :rejoin(room.name, seat_key.parse(keys.get((person, room)) else ""))
    :reconnect => {
      var tx = Tx.for_test()
      lobby.disconnect(edit tx, client)
      client = lobby.connect(none)
      return true
    }
  }

  run_on_draft(edit lobby, client, request)
}

// What the comment on Lobby says is true between changes.
fn Lobby.expect_consistent(self) {
  names = @tables.keys().sorted()
  expect @heard_at.keys().sorted() == names
  expect @drops.keys().all(name => @tables.has(name) and @drops.at(name).size <= 4)
  expect @deserted.keys().sorted() == names.filter(name => @tables.at(name).is_deserted())
  expect @deserted.size() <= @max_deserted
  expect @clients.count((_, row) => row.table_name is not none)
    == names.sum(name => @tables.at(name).present_clients().size)

  for name in names {
    game_table = @tables.at(name)
    expect not game_table.members.is_empty()
    for member in game_table.members {
      if member.is_away {
        expect game_table.view(member.client) is not none and not @clients.has(member.client)
        expect @drops.at(name).any(drop => drop.client == member.client)
      } else {
        expect @clients.at(member.client).table_name is some(own) and own == name
      }
    }
  }
}

fn compare_with_model(steps: [(Person, Action)]) {
  var lobby = Lobby {}, tables = List.filled(2, ModelTable {}), keys: Keys = Map()
  var clients = Person.all.map(_ => lobby.connect(none))
  for (actor, action) in steps {
    hearers = act_in_model(edit tables, actor, action)
    expect act(edit lobby, edit clients[Int(actor)], actor, action, keys) == (hearers is not none)
    expect lobby.tables.size() == tables.count(model => not model.seated.is_empty())
    lobby.expect_consistent()
    expect lobby.clients.size() == clients.size
    for room in Room.all {
      model = tables[Int(room)]
      expect lobby.deserted.has(room.name)
        == (model.present().is_empty() and model.mover is not none)
    }

    for person in Person.all {
      text = lobby.take_outbox(clients[Int(person)]).text
      expect (text != "") == (hearers?.has(person) else false)
      if key_notice.find(text) is some(notice) {
        keys[(person, Room.from_name(notice.table_name) else panic("it's a room"))] = notice.key
      }

      expect keys.all((owner, key) => owner.0 == person or not text.contains(key))
      model = tables.first_where(model => model.present().has(person))
      expect lobby.is_seated(clients[Int(person)]) == (model is not none)
      if text == "" { continue }
      if action is :say {
        expect text == "{actor.name} says: Hello\n"
        continue
      }

      mover = model?.mover else continue

      if action is :reconnect {
        expect text == "{actor.name} is away.\n"
      } else if action is :rejoin(_) and person != actor {
        expect text == "{actor.name} is back.\n"
      } else {
        expect text.count(", away\n") == model?.away.size
        expect text.ends_with(
          if mover == person { "Your turn.\n" } else { "Waiting for {mover.name}.\n" }
        )
      }
    }

    if action is :quit {
      _ = act(edit lobby, edit clients[Int(actor)], actor, :reconnect, keys)
    }
  }
}

test "clients come and go, and each hears only their own table" (steps: List<(Person, Action)>) {
  compare_with_model(steps)
}

test "the same holds with games under way at both tables" (steps: List<(Person, Action)>) {
  opening: List<(Person, Action)> = [
    (:cy, :join(:kitchen)),
    (:dee, :join(:porch)),
    (:ann, :join(:kitchen)),
    (:bob, :join(:kitchen)),
    (:bob, :start),
    (:dee, :start),
    (:cy, :fold),
  ]
  compare_with_model(opening + steps)
}

test "the same holds once players have nearly used up their messages" (
  steps: List<(Person, Action)>,
) {
  var opening = List<(Person, Action)>()
  for person in Person.all {
    opening.push((person, :join(if person is :dee { :porch } else { :kitchen })))
    for _ in 0..4 { opening.push((person, :say)) }
  }

  compare_with_model(opening + steps)
}

// Nobody types for two hours, and then the quiet tables are cleared.
fn Lobby.clear_all_tables(edit self) {
  var tx = Tx.for_test()
  later = Clock.monotonic() + 2h
  for client in @clients.keys() { @catch_up(client, later) }
  @clear_quiet_tables(edit tx, later, 1h)
}

test "a join that arrives just as its player's table is cleared seats nobody" {
  var lobby = Lobby {}, tx = Tx.for_test()
  (ann, bob) = (lobby.connect(none), lobby.connect(none))
  lobby.run(edit tx, ann, :join("den", "ann", none))
  _ = lobby.take_outbox(ann)
  lobby.clear_all_tables()

  lobby.run(edit tx, bob, :join("den", "bob", none))
  lobby.run(edit tx, ann, :join("den", "ann", none))
  expect lobby.take_outbox(ann)
    == Outbox { text: "Your table has been quiet for too long. Goodbye.\n", is_last: true }

  lobby.disconnect(edit tx, ann)
  expect lobby.take_outbox(bob).text == "bob sits down. At den: bob.\n"
}

test "lines that arrive just as their seat moves neither play nor take it back" {
  var lobby = Lobby {}, tx = Tx.for_test()
  (laptop, phone) = (lobby.connect(none), lobby.connect(none))
  for line in ["join den ann", "start"] { lobby.run(edit tx, laptop, command.parse(line)) }
  rejoin = Command.rejoin("den", lobby.tables.at("den").members[0].key)
  lobby.run(edit tx, phone, rejoin)
  _ = lobby.take_outbox(phone)

  expect lobby.run(edit tx, laptop, command.parse("fold A right")) fails Refusal.not_seated
  lobby.run(edit tx, laptop, rejoin)
  lobby.disconnect(edit tx, laptop)
  expect lobby.is_seated(phone) and not lobby.has_output(phone)
}

// Seats new clients at the table and starts a game. Returns them, and the first one's way back in.
fn Lobby.start_game(edit self, table_name: Str, players: Size) -> (List<ClientId>, Command) {
  var tx = Tx.for_test()
  clients = List.filled_by(players, _ => @connect(none))
  for seat, client in clients {
    @run(edit tx, client, command.parse("join {table_name} p{seat}"))
  }

  @run(edit tx, clients[0], command.parse("start pocket"))
  (clients, Command.rejoin(table_name, @tables.at(table_name).members[0].key))
}

test "a clock that was found to be due does nothing if a move or a departure gets in first" {
  var lobby = Lobby {}, tx = Tx.for_test()
  (clients, _) = lobby.start_game("den", 3)
  _ = tasks.sleep(300s)
  cutoff = Clock.monotonic()
  expect lobby.tables_with_clock_due(cutoff) == ["den"]

  (line, senders) = each(("fold A right", 1), ("leave", 1), ("leave", 3))
  for client in clients[..senders] { lobby.run(edit tx, client, command.parse(line)) }
  for client in clients {
    _ = lobby.take_outbox(client)
    lobby.catch_up(client, cutoff)
  }

  lobby.run_clock(edit tx, "den", cutoff)
  expect clients.all(client => not lobby.has_output(client))
}
