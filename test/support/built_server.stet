// Runs the built server for a script. A script starts in an empty folder, with the program's path
// in PROGRAM and a free port in PORT.
import exec
import net
import settings
import unix

// Starts the server, calls `trial` with its port, and then expects it to stop cleanly.
pub fn with_server<E>(table_timeout: Duration? = none, trial: fn(net.Port) fails E) {
  program = Env.get("PROGRAM") else panic("PROGRAM isn't set")
  port = settings.port("PORT") else panic("PORT isn't set")
  var arguments: List<Text> = ["--listen", "127.0.0.1:{port}"]
  if table_timeout is some(time) { arguments.append(["--table-timeout", "{time.seconds()}"]) }

  command = exec.any_program(program, arguments)
  :started(server) = exec.start(command, exec.Start { output: :pipe, error: :inherit })
    else panic("the server didn't start")
  if Exec.stream(server, :output)?.next() is none { panic("the server didn't start") }

  trial(port)

  // On Windows, :term is a kill.
  stopped = exec.stop(server, :term, 10s)
  if stopped is not :exited(0) and Process.system() is not :windows {
    panic("the server didn't stop cleanly")
  }
}
