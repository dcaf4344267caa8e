// One table: who sits in which seat, and the game that they're playing. Only this module turns a
// client into a seat, and the lobby can't reach a game except through it.
part seating_rules, clock_proof, secrecy

import ./chat { Message, Pace }
import ./command { Move, Name, Question }
import ./game { Game, Holding, Outcome }
import ./journeys { MapSize }
import ./narration
import ./paper { Stack }
import ./password { Password }
import ./round
import ./seat_key { Key }
import ./turn_clock { TurnClock, TurnSeconds }

const max_players = 4

pub type ClientId = distinct Int

pub table Refusal | reason: Str {
  not_seated      | "you aren't at a table. Type join TABLE NAME"
  already_seated  | "you're already at a table. Type leave first"
  needs_password  | "that table needs its password"
  has_no_password | "that table has no password"
  name_taken      | "someone at that table has that name"
  table_full      | "that table is full"
  game_under_way  | "a game is under way at that table"
  no_game         | "no game is under way. Type start when everyone is here"
  wrong_key       | "no seat there has that key"
  just_folded     | "the server has just folded for you. Look, and then try again"
  too_fast        | "you're talking too fast"
  tells_password  | "that message has the table's password in it"
  tells_key       | "that message has a seat's key in it"
}

pub data Member {
  client: ClientId,  // While they're away, this is the connection that they last had.
  name: Name,
  is_away: Bool = false,
  missed_at: MonotonicTime? = none,  // when the server folded for them, if that was their last turn
  key: Key? = none,  // Each game draws new ones, and they open nothing once it's over.
  pace: Pace = Pace(),
}

// Whether the server has only just folded for them, so that a move may be meant for the bundle as
// it was.
fn Member.was_just_folded_for(self, clock: TurnClock, now: MonotonicTime) -> Bool {
  @missed_at is some(missed_at) and now - missed_at < clock.pause_after_miss()
}

// Nobody joins during a game, so a member's position is their seat in it. Each method that changes
// a table returns the news for everyone at it, or what the lobby needs to tell it.
pub type GameTable {
  password: Password?,
  pub readonly members: List<Member> = [],
  game: Game? = none,
  // This means nothing unless `is_timed()`.
  clock: TurnClock = TurnClock(turn_clock.usual_limit, MonotonicTime.distant_past()),
}
  // A table stays as it was set up, and `join` and `rejoin` are the only ways to a seat.
  claim every method { @password == old @password }
  claim every method except [join, rejoin] {
    every member in @members {
      any before in old @members {
        before.client == member.client and before.name == member.name
      }
    }
  }
  claim if @game is some(playing) { playing.round.seats() == @members.size }
  // Nobody is given the first fold of a second round.
  claim if @game is some(playing) and not playing.round.is_begun() {
    playing.holding(playing.round.turn)?.has_led == false
  }

  claim @members.size <= max_players
  claim every j in 0..@members.size {
    every i in 0..j {
      @members[i].client != @members[j].client and @members[i].name != @members[j].name
    }
  }

// A table with no password is open to all.
pub fn GameTable.new(password: Password?) -> GameTable {
  claim result.password == password and result.members.is_empty()

  GameTable { password }
}

pub fn GameTable.is_private(self) -> Bool { @password is not none }

pub fn GameTable.is_deserted(self) -> Bool { @members.all(member => member.is_away) }

// A player who's alone has no clock, and it stops while everyone is away.
fn GameTable.is_timed(self) -> Bool {
  @game is not none and @members.size > 1 and not @is_deserted()
}

pub fn GameTable.join(edit self, client: ClientId, name: Name, offered: Password?) -> Text {
  // Someone who lacks the password gets no seat, and learns nothing else about the table.
  claim if @password is not none and offered != @password { fails Refusal.needs_password }
  claim succeeds
    == (offered == @password
      and old @game is none
      and old @members.size < max_players
      and every member in old @members { member.name != name })

  claim if fails { identical(self, old self) }
  claim if succeeds {
    old @game is none and @members == old @members + [Member { client, name }]
  }

  if @members.any(member => member.client == client) { panic("the lobby seats a client only once") }
  if offered != @password {
    fail if @is_private() { Refusal.needs_password } else { Refusal.has_no_password }
  }

  if @game is not none { fail Refusal.game_under_way }
  if @members.size >= max_players { fail Refusal.table_full }
  if @members.any(member => member.name == name) { fail Refusal.name_taken }

  @members.push(Member { client, name })
  "{name} sits down."
}

// Keeps the seat of a client whose connection has ended. Between games it isn't kept, and there's
// no news.
pub fn GameTable.hold_seat(edit self, client: ClientId) -> Text? {
  // Dropping out changes nothing in the game, and doesn't restart the clock.
  claim identical(self, GameTable { ..old self, members: @members })
  claim (result is not none) == (@game is not none)
  claim @members.size == (old @members).size and every seat, member in old @members {
    is_held = member.client == client and @game is not none
    @members[seat] == Member { ..member, is_away: member.is_away or is_held }
  }

  if @game is none { return none }
  edit member = @members[@seat_of(client)]
  member.is_away = true
  "{member.name} is away."
}

// Once the game is over, those who are away leave the table.
pub fn GameTable.release_seats(edit self) -> Text? {
  claim if old @game is none {
    @members == (old @members).filter(member => not member.is_away)
  } else {
    identical(self, old self)
  }

  if @game is not none { return none }
  away = @members.filter(member => member.is_away)
  if away.is_empty() { return none }
  @members.retain(member => not member.is_away)
  away.map(member => narration.departure(member.name)).join("\n")
}

// Gives the client the seat that has this key. Returns its member as they were before.
pub fn GameTable.rejoin(edit self, client: ClientId, offered: Key?, now: MonotonicTime) -> Member {
  // Only a seat's key takes it back, and only during its game.
  claim succeeds
    == (old @game is not none
      and offered is not none
      and any member in old @members { member.key == offered })

  claim if fails { fails Refusal.wrong_key and identical(self, old self) }
  claim if succeeds { result.key == offered and (old @members).has(result) }

  // The seat keeps its place and all that it holds, and its last connection has no seat.
  claim identical(@game, old @game)
  claim if succeeds {
    @members.size == (old @members).size and every seat, member in old @members {
      @members[seat]
        == if member == result { Member { ..member, client, is_away: false } } else { member }
    }
  }

  claim if succeeds {
    every member in @members { member.client != result.client }
  }

  claim if succeeds and every member in old @members { member.is_away } {
    @clock.is_fresh((old @clock).limit, now)
  } else {
    @clock == old @clock
  }

  if @members.any(member => member.client == client) { panic("the lobby seats a client only once") }
  if @game is none or offered is none { fail Refusal.wrong_key }
  seat = @members.find_where(member => member.key == offered) else fail Refusal.wrong_key

  if @is_deserted() { @clock.restart(now) }
  replace(edit @members[seat], Member { ..@members[seat], client, is_away: false })
}

pub fn GameTable.leave(edit self, client: ClientId, now: MonotonicTime) -> Text {
  claim (old self).seat(client) is some(gone) and @members == (old @members).without(gone)

  // A game goes on, unless all that's left of it is the round that the leaver was about to lead.
  claim if old @game is none or @members.is_empty() {
    @game is none
  } else {
    (@game is none) == (old self).waits_for_last_leader(client)
  }

  // The others keep their journeys, unfolds and totals, and any round that they have yet to lead.
  claim if @game is not none {
    every member in @members { @holding(member.client) == (old self).holding(member.client) }
  }

  // The paper stays as it was, and so does all that could be unfolded.
  claim if @game is some(after) {
    old @game is some(before) and after.round.stacks() == before.round.stacks()
  }

  // The turn stays where it was, unless it was the leaver's.
  claim if @game is not none {
    @mover()
      == if (old self).mover() == client {
        (old self).next_after(client)
      } else {
        (old self).mover()
      }
  }

  claim if (old self).mover() == client and @game is not none {
    @clock.is_fresh((old @clock).limit, now)
  }

  claim if (old self).mover() != client { @clock == old @clock }

  seat = @seat_of(client)
  leaver = @members.remove(seat)
  if @members.is_empty() { @game = none }

  news = narration.departure(leaver.name)
  edit playing = @game else return news
  if playing.round.turn == seat { @clock.restart(now) }
  winners = playing.remove_player(seat) else return news
  totals = playing.totals()
  @game = none
  "{news}\n{narration.early_end(@names(), totals, winners)}"
}

pub fn GameTable.start(
  edit self,
  client: ClientId,
  size: MapSize,
  limit: TurnSeconds,
  now: MonotonicTime,
) -> Text {
  claim succeeds == (old @game is none)
  claim if fails { identical(self, old self) }
  claim if succeeds {
    @members.size == (old @members).size and @mover() == @members[0].client
  }

  claim if succeeds {
    every seat, member in old @members {
      @members[seat] == Member { ..member, key: @members[seat].key, missed_at: none }
    }
  }

  claim if succeeds { @clock.is_fresh(limit, now) }

  if @game is not none { fail Refusal.game_under_way }

  @game = Game(size, @members.size)
  for edit member in @members {
    member.key = seat_key.draw()
    member.missed_at = none
  }

  @clock = TurnClock(limit, now)
  narration.opening(@members[@seat_of(client)].name, size, if @is_timed() { limit } else { none })
}

// A move that `is_forced` is the server's, for a player who's out of time.
pub fn GameTable.play(
  edit self,
  client: ClientId,
  move: Move,
  now: MonotonicTime,
  is_forced: Bool = false,
) -> Text {
  spec was = old self
  spec is_late = not is_forced and was.has_just_missed(client, now)
  claim succeeds == (was.may_play(client, move) and not is_late)
  claim (fails Refusal.just_folded) == (is_late and was.mover() == client)
  claim if fails { identical(self, was) }
  claim if succeeds {
    was.mover() == client and @notes_miss(was, client, is_forced, now)
  }

  // Every move gives the next turn all of its time, even if it's the same player's.
  claim if succeeds { @clock.is_fresh(was.clock.limit, now) }

  // What it does to the game depends on whether it finishes a round.
  claim if succeeds and was.bundle_after(move) is none { @passes_turn(was, client, move) }
  claim if succeeds and was.bundle_after(move) is none { @makes_move(was, move) }
  claim if succeeds and @game is none { @may_end_game(was, client, move) }
  claim if succeeds and was.bundle_after(move) is some(bundle) and @game is not none {
    @adds_earnings(was, bundle)
  }

  (seat, names) = (@seat_of(client), @names())
  edit playing = @game else fail Refusal.no_game
  is_own_turn = seat == playing.round.turn
  if not is_forced and is_own_turn and @members[seat].was_just_folded_for(@clock, now) {
    fail Refusal.just_folded
  }

  var ended: Outcome? = none
  match move {
    :fold(fold) => ended = playing.fold(seat, fold)
    :unfold => playing.unfold(seat)
  }

  @members[seat].missed_at = if is_forced { now } else { none }
  @clock.restart(now)
  var news = narration.move(names[seat], move, is_forced)
  if ended is some(outcome) {
    news.add("\n{narration.outcome(names, outcome)}")
    if outcome.winners is not none { @game = none }
  }

  news
}

pub fn GameTable.say(edit self, client: ClientId, message: Message, now: MonotonicTime) -> Text {
  // Talking changes nothing in the game or the clock, and uses up nobody else's messages.
  claim identical(self, GameTable { ..old self, members: @members })
  claim @members.size == (old @members).size and every seat, member in old @members {
    @members[seat]
      == if member.client == client {
        Member { ..member, pace: @members[seat].pace }
      } else {
        member
      }
  }

  // The message goes out whole, as one printable line under its speaker's name.
  claim if succeeds {
    any member in @members {
      member.client == client and result == "{member.name} says: {message}"
    }
  }

  claim if succeeds {
    every byte in result.bytes { ' ' <= byte <= '~' }
  }

  // Only the speaker's pace or the table's password can stop it.
  claim Pace.admit.calls.size == 1
  claim before Pace.admit(pace, time) {
    time == now and any member in old @members { member.client == client and member.pace == pace }
  }

  claim succeeds
    == (Pace.admit returned true and not (@password is some(word) and word.is_in(message)))

  edit speaker = @members[@seat_of(client)]
  if not speaker.pace.admit(now) { fail Refusal.too_fast }
  if @password is some(password) and password.is_in(message) { fail Refusal.tells_password }
  "{speaker.name} says: {message}"
}

// Whether one of these keys opens a seat here, and would reach someone other than its player.
pub fn GameTable.would_lose_key(self, keys: Set<Key>, hearers: [ClientId]) -> Bool {
  @game is not none and @members.any(member => {
    member.key is some(key) and keys.has(key) and hearers.any(hearer => hearer != member.client)
  })
}

// Whether the clock had something to do by the cutoff.
pub fn GameTable.is_clock_due(self, cutoff: MonotonicTime) -> Bool {
  @is_timed() and @clock.due_at() <= cutoff
}

// What the clock has done. It's for the lobby to have a player who `missed_again` leave.
pub type ClockEvent = warning(Member) | folded(news: Text) | missed_again(Member)

// Does what had come due by the cutoff.
pub fn GameTable.run_clock(edit self, cutoff: MonotonicTime, now: MonotonicTime) -> ClockEvent? {
  spec was = old self

  // It does nothing for a player who's alone, or while everyone is away.
  spec is_running = was.game is not none
    and was.members.size >= 2
    and any member in was.members { not member.is_away }
  claim (result is not none)
    == (is_running and cutoff >= was.clock.ends_at - if was.clock.owes_warning { 30s } else { 0s })

  // It never ends a turn early, and it changes the game only by one fold for the player on turn.
  claim if result is some(:folded(_) | :missed_again(_)) { cutoff >= was.clock.ends_at }
  claim if result is not some(:folded(_)) {
    identical(@game, was.game) and @members == was.members and @clock.ends_at == was.clock.ends_at
  }

  claim if result is some(:folded(_)) { @clock.is_fresh(was.clock.limit, now) }
  claim if result is some(:folded(_)) { GameTable.play returned _ }
  claim GameTable.play.calls.size <= 1
  claim before GameTable.play(_, mover, move, _, is_forced) {
    was.mover() == mover and move is :fold(_) and is_forced
  }

  // It folds on a first miss, and gives a player up only on their second in a row.
  claim if result is some(:folded(_)) {
    every member in was.members { was.mover() != member.client or member.missed_at is none }
  }

  claim if result is some(:missed_again(member)) {
    was.members.has(member) and was.mover() == member.client and member.missed_at is not none
  }

  claim if result is some(:warning(member)) {
    was.mover() == member.client and was.clock.owes_warning and not @clock.owes_warning
  }

  if not @is_clock_due(cutoff) { return none }
  playing = try @game
  mover = @members[playing.round.turn]
  if @clock.take_warning() { return :warning(mover) }
  if mover.missed_at is not none { return :missed_again(mover) }

  fold = playing.round.first_fold() else panic("there's always a fold")
  news = @play(mover.client, :fold(fold), now, is_forced: true) catch _ {
    panic("a listed fold is accepted")
  }

  :folded(news)
}

// This and `view` show the client's journeys, so send them to nobody else.
pub fn GameTable.answer(self, client: ClientId, question: Question, now: MonotonicTime) -> Text {
  playing = @game else fail Refusal.no_game
  seconds_left = if @is_timed() { some(@clock.seconds_left(now)) } else { none }
  narration.answer(playing, @names(), @absences(), @seat_of(client), question, seconds_left)
}

pub fn GameTable.view(self, client: ClientId) -> Text? {
  narration.view(try @game, @names(), @absences(), @seat_of(client))
}

// This shows the client's key, so send it to nobody else.
pub fn GameTable.key_notice(self, client: ClientId, table_name: Str) -> Text {
  claim before Key.spelled(shown) {
    any member in @members { member.client == client and member.key == shown }
  }

  key = @members[@seat_of(client)].key else panic("a game has been started")
  "Your key is {key.spelled()}. If you're cut off, type: rejoin {table_name} {key.spelled()}"
}

// This leaves out those who are away.
pub fn GameTable.present_clients(self) -> List<ClientId> {
  @members.filter(member => not member.is_away).map(member => member.client)
}

fn GameTable.absences(self) -> List<Bool> { @members.map(member => member.is_away) }

pub fn GameTable.names(self) -> List<Text> { @members.map(member => "{member.name}") }

fn GameTable.seat_of(self, client: ClientId) -> Size {
  @members.find_where(member => member.client == client)
    else panic("a seated client is a member of its table")
}
