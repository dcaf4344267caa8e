// Which tables are kept when too many are deserted.

// Everyone drops out of a new game, or all but the last, who leaves. Returns whether it's kept.
fn Lobby.desert(edit self, table_name: Str, players: Size = 1, last_leaves: Bool = false) -> Bool {
  var tx = Tx.for_test()
  (clients, _) = @start_game(table_name, players)
  for seat, client in clients {
    if last_leaves and seat == players - 1 { @run(edit tx, client, :leave) }
    @disconnect(edit tx, client)
  }

  @tables.has(table_name)
}

test "only a thousand deserted tables are kept" {
  set_time_limit(120s)
  var lobby = Lobby {}, tx = Tx.for_test()
  (first_clients, first_rejoin) = lobby.start_game("first", 1)
  lobby.disconnect(edit tx, first_clients[0])
  for number in 1..1000 { expect lobby.desert("t{number}") }

  expect not lobby.desert("late")
  expect not lobby.desert("late", players: 3)
  expect not lobby.desert("late", players: 3, last_leaves: true)

  // A seat is still held where someone is left.
  (clients, rejoin) = lobby.start_game("busy", 2)
  lobby.disconnect(edit tx, clients[0])
  lobby.run(edit tx, lobby.connect(none), rejoin)

  // A return makes room for one more, and a clearing for many.
  lobby.run(edit tx, lobby.connect(none), first_rejoin)
  expect lobby.desert("late") and not lobby.desert("later")
  lobby.expect_consistent()
  lobby.clear_all_tables()
  lobby.expect_consistent()
  expect lobby.deserted.is_empty() and lobby.desert("later")
}

// Players at three addresses drop out of games, come back and leave, where only two tables can be
// deserted. A plain model says which games should go on.
type Place = Int where 0 <= it < 3
type Absence = drop | leave | rejoin(Place)

const table_of_player = [0, 1, 2, 3, 3, 4, 4, 5, 5, 5]

type PlayerNumber = Int where 0 <= it < 10
type Absences = List<(PlayerNumber, Absence)> where it.size <= 30

// Every table in `deserted` has everyone away. Both lists have the most recent last.
data DesertionModel {
  places: List<Place>,
  seated: List<Int>,
  away: List<Int> = [],
  deserted: List<Int> = [],
}

fn DesertionModel.place_of(self, table_number: Int) -> Place {
  dropper = @away.last_where(player => table_of_player[player] == table_number)
  @places[dropper else panic("a deserted table has someone away")]
}

fn DesertionModel.tables_at(self, place: Place) -> Int {
  @deserted.count(other => @place_of(other) == place)
}

fn DesertionModel.act(edit self, player: Int, absence: Absence) {
  own = table_of_player[player]
  @away.retain(other => other != player)
  @deserted.retain(other => other != own)
  match absence {
    :drop => @away.push(player)
    :leave => @seated.retain(other => other != player)
    :rejoin(place) => @places[player] = place
  }

  members = @seated.filter(other => table_of_player[other] == own)
  if not members.is_empty() and members.all(member => @away.has(member)) { @deserted.push(own) }
  if @deserted.size <= 2 { return }

  most = max(@tables_at(0), max(@tables_at(1), @tables_at(2)))
  at = @deserted.find_last_where(other => @tables_at(@place_of(other)) == most)
    else panic("one has most")
  ended = @deserted.remove(at)
  @seated.retain(other => table_of_player[other] != ended)
}

test "the address with the most deserted tables loses its latest" (
  places: [Place; 10],
  steps: Absences,
) {
  set_time_limit(120s)
  var lobby = Lobby { max_deserted: 2 }, tx = Tx.for_test()
  var clients = places.map(place => lobby.connect(Addr.v4(u32(place))))
  for player, client in clients {
    lobby.run(edit tx, client, command.parse("join t{table_of_player[player]} p{player}"))
  }

  for player in [0, 1, 2, 3, 5, 7] { lobby.run(edit tx, clients[player], :start(:pocket, 300)) }
  keys = List.filled_by(10, player => {
    members = lobby.tables.at("t{table_of_player[player]}").members
    members.first_where(member => member.client == clients[player])?.key
  })

  // In the end, everyone drops out.
  var model = DesertionModel {
    places: copy places[..],
    seated: List.filled_by(10, player => player),
  }

  for (player, absence) in steps + List.filled_by(10, at => (PlayerNumber(9 - at), Absence.drop)) {
    if not model.seated.has(player) or (model.away.has(player) and absence is not :rejoin(_)) {
      continue
    }

    match absence {
      :drop => lobby.disconnect(edit tx, clients[player])
      :leave => lobby.run(edit tx, clients[player], :leave)
      :rejoin(place) => {
        clients[player] = lobby.connect(Addr.v4(u32(place)))
        lobby.run(edit tx, clients[player], :rejoin("t{table_of_player[player]}", keys[player]))
      }
    }

    lobby.expect_consistent()
    model.act(player, absence)
    playing = Set.of(model.seated.map(seated => "t{table_of_player[seated]}"))
    expect lobby.tables.keys().sorted() == playing.keys().sorted()
  }
}
