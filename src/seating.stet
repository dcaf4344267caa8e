// One table: who sits in which seat, and the game that they're playing. Only this module turns a
// client into a seat, and the lobby can't reach a game except through it.
import ./command { Move, Name, Question }
import ./game { Game, Outcome }
import ./journeys { MapSize }
import ./narration

const max_players = 4

pub type ClientId = distinct Int

pub table Refusal | reason: Str {
  not_seated      | "you aren't at a table. Type join TABLE NAME"
  already_seated  | "you're already at a table. Type leave first"
  name_taken      | "someone at that table has that name"
  table_full      | "that table is full"
  game_under_way  | "a game is under way at that table"
  no_game         | "no game is under way. Type start when everyone is here"
}

pub data Member { client: ClientId, name: Name }

// Nobody joins during a game, so a member's position is their seat in it. Each method that changes
// a table returns the news for everyone at it.
pub type GameTable { pub readonly members: List<Member> = [], game: Game? = none }

pub fn GameTable.new() -> GameTable { GameTable {} }

pub fn GameTable.join(edit self, client: ClientId, name: Name) -> Text {
  if @game is not none { fail Refusal.game_under_way }
  if @members.size >= max_players { fail Refusal.table_full }
  if @members.any(member => member.name == name) { fail Refusal.name_taken }

  @members.push(Member { client, name })
  "{name} sits down."
}

pub fn GameTable.leave(edit self, client: ClientId) -> Text {
  seat = @seat_of(client)
  leaver = @members.remove(seat)
  if @members.is_empty() { @game = none }
  if edit @game is some(playing) { playing.remove_player(seat) }
  "{leaver.name} leaves the table."
}

pub fn GameTable.start(edit self, client: ClientId, size: MapSize) -> Text {
  if @game is not none { fail Refusal.game_under_way }

  @game = Game(size, @members.size)
  "{@members[@seat_of(client)].name} starts a game on the {size.name} map."
}

pub fn GameTable.play(edit self, client: ClientId, move: Move) -> Text {
  (seat, names) = (@seat_of(client), @names())
  edit playing = @game else fail Refusal.no_game
  var ended: Outcome? = none
  match move {
    :fold(fold) => ended = playing.fold(seat, fold)
    :unfold => playing.unfold(seat)
  }

  var news = narration.move(names[seat], move)
  if ended is some(outcome) {
    news.add("\n{narration.outcome(names, outcome)}")
    if outcome.winners is not none { @game = none }
  }

  news
}

// This and `view` show the client's journeys, so send them to nobody else.
pub fn GameTable.answer(self, client: ClientId, question: Question) -> Text {
  playing = @game else fail Refusal.no_game
  narration.answer(playing, @names(), @seat_of(client), question)
}

pub fn GameTable.view(self, client: ClientId) -> Text? {
  narration.view(try @game, @names(), @seat_of(client))
}

pub fn GameTable.names(self) -> List<Text> { @members.map(member => "{member.name}") }

fn GameTable.seat_of(self, client: ClientId) -> Size {
  @members.find_where(member => member.client == client)
    else panic("a seated client is a member of its table")
}
