// Players fold, unfold and leave in any order, and then the game is played out. Who has led is
// judged only by who's seen to make the first move of each round.

type Action = fold(choice: u8) | unfold | finish_round | leave(choice: u8)
type Players = Int where 1 <= it <= max_players
type Actions = List<Action> where it.size <= 12

type Watched {
  at: GameTable,
  leaders: List<ClientId> = [],
  is_begun: Bool = false,
  news: Text = "",
}

fn Watched.play(edit self, move: Move) {
  playing = @at.game else panic("a game is under way")
  mover = @at.members[playing.round.turn].client
  @news = @at.play(mover, move, Clock.monotonic())
  if not @is_begun {
    expect not @leaders.has(mover)
    @leaders.push(mover)
  }

  @is_begun = not @news.contains("The bundle is finished.")
}

fn Watched.fold(edit self, choice: Int) {
  folds = @at.game?.round.possible_folds() else panic("a game is under way")
  @play(:fold(folds[choice % folds.size]))
}

fn Watched.act(edit self, action: Action) {
  match action {
    :fold(choice) => @fold(choice)
    :unfold => @play(:unfold) catch round.MoveRefusal(_) {}
    :finish_round => {
      @fold(0)
      while @is_begun { @fold(0) }
    }
    :leave(choice) =>
      @news = @at.leave(@at.members[Int(choice) % @at.members.size].client, Clock.monotonic())
  }
}

fn watch_game(players: Players, actions: [Action]) {
  var watched = Watched { at: GameTable(none) }
  for seat in 0..players {
    _ = watched.at.join(ClientId(seat), Name.of("p{seat}") else panic("it's a name"), none)
  }

  _ = watched.at.start(ClientId(0), :pocket, 300, Clock.monotonic())
  for action in actions + List.filled(players, Action.finish_round) {
    if watched.at.members.is_empty() { return }
    if watched.at.game is none { break }
    watched.act(action)
  }

  expect watched.at.game is none and watched.news.contains("Game over")
  expect watched.at.members.all(member => watched.leaders.has(member.client))
}

test "whoever leaves, each who stays leads exactly one round" (players: Players, actions: Actions) {
  watch_game(players, actions)
}

test "the same holds for any two departures, between rounds or a move or two into one" {
  rounds = List.filled(each(0..4), Action.finish_round)
  moves = [Action.fold(0), :unfold]
  departures = [Action.leave(u8(each(0..4))), :leave(u8(each(0..3)))]
  watch_game(4, rounds + moves[..each(0..=2)] + departures[..each(1, 2)])
}
