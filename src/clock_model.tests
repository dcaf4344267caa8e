// Four players move, stall, drop out and come back in one game, beside a plain model of the clock.
// All that each of them is sent is compared, apart from the insides of views.
import shared_state { Tx }
import tasks
import ./command
import ./lobby { Lobby }
import ./seating { ClientId }
import ./testing/drafts { run_on_draft }
import ./testing/seeded { Seeded }
import /test/support/key_notice { key_in }

type Person = ann | bob | cy | dee
type Action = fold | time | leave | hang_up | rejoin
type Pause = Int where 1 <= it <= 7  // in tens of seconds
type Step = act(Person, Action) | mover_folds | pause(Pause)
type Steps = List<Step> where it.size <= 30

const limit = 60

type Model {
  seated: List<Person> = Person.all,
  away: List<Person> = [],
  missed: List<Person> = [],
  just_folded_for: Person? = none,  // Time passes in steps that outlast this.
  mover: Person = :ann,
  seconds_left: Int = limit,
  folds: Int = 0,
  heard: List<List<Text>> = [[], [], [], []],
}

fn Model.present(self) -> List<Person> { @seated.filter(person => not @away.has(person)) }

fn Model.tell(edit self, hearers: [Person], line: Str) {
  for person in hearers { @heard[Int(person)].push(line) }
}

fn Model.show_views(edit self, viewers: [Person]) {
  for person in viewers {
    @tell([person], if person == @mover { "Your turn." } else { "Waiting for {@mover.name}." })
  }
}

fn Model.pass_turn(edit self) {
  at = @seated.find(@mover) else panic("the mover is seated")
  @mover = @seated[(at + 1) % @seated.size]
  @seconds_left = limit
}

fn Model.fold(edit self, news: Str) {
  @folds += 1
  @pass_turn()
  @tell(@present(), news)
  @show_views(@present())
}

fn Model.leave(edit self, person: Person) {
  if not @away.has(person) { @tell([person], "You left den.") }
  if person == @mover { @pass_turn() }
  @seated.retain(other => other != person)
  @tell(@present(), "{person.name} leaves the table.")
  @show_views(@present())
}

// A refusal is left out of what's heard.
fn Model.act(edit self, person: Person, action: Action) {
  is_present = @present().has(person)
  match action {
    :fold if is_present and person == @mover and @just_folded_for != person => {
      @missed.retain(other => other != person)
      @fold("{person.name} folds B left.")
    }
    :time if is_present and @seated.size > 1 =>
      @tell([person], "{@mover.name} has {@seconds_left} seconds left.")
    :leave if is_present => @leave(person)
    :hang_up if is_present => {
      @away.push(person)
      @tell(@present(), "{person.name} is away.")
    }
    :rejoin if @seated.has(person) => {
      if @present().is_empty() { @seconds_left = limit }
      @away.retain(other => other != person)
      @tell(@present(), "{person.name} is back.")
      @show_views([person])
    }
    else => {}
  }
}

fn Model.pass_ten_seconds(edit self) {
  @just_folded_for = none
  if @seated.size < 2 or @present().is_empty() { return }
  @seconds_left -= 10
  if @seconds_left == 30 and not @away.has(@mover) { @tell([@mover], "30 seconds left.") }
  if @seconds_left > 0 { return }

  if @missed.has(@mover) {
    @tell(@present(), "{@mover.name} is out of time again.")
    @leave(@mover)
  } else {
    @missed.push(@mover)
    @just_folded_for = @mover
    @fold("{@mover.name} is out of time, so the server folds B left.")
  }
}

type Server { lobby: Lobby, clients: List<ClientId> = [], keys: List<Text> = [] }

fn Server.run(edit self, person: Person, line: Str) {
  _ = run_on_draft(edit @lobby, @clients[Int(person)], command.parse(line))
}

// A player rejoins on a new connection, whether or not their old one is open.
fn Server.act(edit self, person: Person, action: Action) {
  var tx = Tx.for_test()
  if action is :fold { return @run(person, "fold B left") }
  if action is :time | :leave { return @run(person, action.name) }

  former = replace(edit @clients[Int(person)], @lobby.connect(none))
  if action is :rejoin {
    @run(person, "rejoin den {@keys[Int(person)]}")
    expect not @lobby.is_seated(former)
  }

  @lobby.disconnect(edit tx, former)
}

fn Server.run_clocks_after(edit self, time: Duration) {
  var tx = Tx.for_test()
  _ = tasks.sleep(time)
  now = Clock.monotonic()
  for client in @clients { @lobby.catch_up(client, now) }
  for name in @lobby.tables_with_clock_due(now) { @lobby.run_clock(edit tx, name, now) }
}

// Of a view's lines, only the last ends with a full stop.
fn Server.heard(edit self) -> List<List<Text>> {
  (copy @clients).map(client => {
    text = @lobby.take_outbox(client).text
    text.lines().filter(line => line.ends_with(".")).map(line => "{line}")
  })
}

fn start_server() -> Server {
  var server = Server { lobby: shared_state.current(lobby.new()) }
  for person in Person.all {
    server.clients.push(server.lobby.connect(none))
    server.run(person, "join den {person.name}")
  }

  // The clock doesn't depend on the deal, so every run has the same one.
  with Random = Seeded {} { server.run(:ann, "start atlas {limit}") }
  for client in copy server.clients {
    server.keys.push(key_in(server.lobby.take_outbox(client).text))
  }

  server
}

fn compare_with_model(steps: [Step]) {
  var server = start_server(), model = Model {}
  for step in steps {
    // The map has seven creases to fold leftward, and a step makes two folds at most.
    if model.folds > 5 { return }

    if step is :pause(tens) {
      for _ in 0..tens {
        server.run_clocks_after(10s - 1ms)
        expect server.heard() == replace(edit model.heard, [[], [], [], []])
        server.run_clocks_after(1ms)
        model.pass_ten_seconds()
      }
    } else {
      (person, action) = if step is :act(who, what) {
        (who, what)
      } else {
        (model.mover, Action.fold)
      }

      server.act(person, action)
      model.act(person, action)
    }

    expect server.heard() == replace(edit model.heard, [[], [], [], []])
  }
}

test "the clock and the held seats agree with a model" (steps: Steps) {
  set_time_limit(120s)
  compare_with_model(steps)
}

test "the same holds once a turn has been missed and players are away" (steps: Steps) {
  set_time_limit(120s)
  var opening: List<Step> = [:pause(6), :act(:dee, :leave), :mover_folds, :mover_folds]
  for person in Person.all[..each(1, 3)] { opening.push(:act(person, :hang_up)) }
  compare_with_model(opening + steps)
}

test "the same holds for a move just after the server's, however the turn has come round" {
  set_time_limit(120s)
  var steps: List<Step> = [:pause(6)]
  for person in Person.all[1..] { steps.push(:act(person, each(Action.fold, :leave))) }
  compare_with_model(steps + [:act(:ann, :rejoin), :mover_folds, :pause(1), :mover_folds])
}
