// Deserts more tables than can be kept, from one address and from two, against the built server.
import net
import sockets { Sockets }
import ./support/built_server { with_server }
import ./support/key_notice { rejoin_in }
import ./support/line_client { LineClient }

const max_deserted = 1000
const wrong_key = "Refused: no seat there has that key."

type Place = home | elsewhere

fn connect(port: net.Port, from: Place) -> net.Conn {
  :ok(socket) = Sockets.open(:ipv4) else panic("there's no socket")
  address: net.Host = if from is :home { "127.0.0.1" } else { "127.0.0.2" }
  if Sockets.bind(socket, address, 0) is not :done { panic("couldn't take an address") }
  if Sockets.connect(socket, "127.0.0.1", port) is not :connected { panic("couldn't connect") }
  socket
}

// Sends the lines, and then hangs up. Returns all that the server sent, which it finishes only once
// it has dealt with the connection's end.
fn hang_up_after(socket: net.Conn, lines: Str) -> Text {
  socket.add(lines)
  Net.shutdown(socket)

  var heard = List<u8>()
  while socket.next() is some(bytes) { heard.append(bytes) }
  heard.utf8_lossy()
}

// Mal starts a game alone at each of t1, t2 and so on, and drops out of it. Returns his rejoins.
fn desert(port: net.Port, from: Place, count: Size, size: Str = "pocket") -> List<Text> {
  List.filled_by(count, at => {
    lines = "join t{at + 1} mal\nstart {size}\nfold B right\n"
    rejoin_in(hang_up_after(connect(port, from), lines))
  })
}

fn join_den(socket: net.Conn, name: Str) {
  socket.add("join den {name} plumtree7\n")
  _ = LineClient(socket).read_until("{name} sits down")
}

// Ann and bob start a game at den, and both drop out of it. Returns ann's rejoin.
fn desert_den(port: net.Port) -> Text {
  (ann, bob) = (connect(port, :home), connect(port, :home))
  join_den(ann, "ann")
  join_den(bob, "bob")

  rejoin = rejoin_in(hang_up_after(ann, "start pocket\n"))
  _ = hang_up_after(bob, "")
  rejoin
}

fn expect_answer(port: net.Port, from: Place, rejoin: Str, due: Str) {
  heard = hang_up_after(connect(port, from), rejoin)
  if not heard.contains(due) { panic("{rejoin} was answered with: {heard}") }
}

// Every game is on the largest map.
fn try_one_address(port: net.Port) {
  for at, rejoin in desert(port, :home, max_deserted + 1, size: "atlas") {
    expect_answer(port, :home, rejoin, if at < max_deserted { "mal is back." } else { wrong_key })
  }
}

fn expect_mal_to_lose(port: net.Port, ann: Str, mal: [Text]) {
  expect_answer(port, :elsewhere, mal[999], wrong_key)
  expect_answer(port, :elsewhere, mal[998], "mal is back.")
  expect_answer(port, :home, ann, "ann is back.\n\nRound 1 of 2")
}

fn try_stranger_first(port: net.Port) {
  mal = desert(port, :elsewhere, 1000)
  expect_mal_to_lose(port, desert_den(port), mal)
}

fn try_stranger_last(port: net.Port) {
  ann = desert_den(port)
  expect_mal_to_lose(port, ann, desert(port, :elsewhere, 2000))
}

fn try_shared_address(port: net.Port) {
  mal = desert(port, :home, 1000)
  expect_answer(port, :home, desert_den(port), wrong_key)
  expect_answer(port, :home, mal[999], "mal is back.")
}

fn main() {
  with_server(try_one_address)
  with_server(try_shared_address)
  with_server(try_stranger_last)
  with_server(try_stranger_first)
}
