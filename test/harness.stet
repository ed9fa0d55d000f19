// What the scripts beside this file share. Each runs with the built server's path in PROGRAM and a
// free port in PORT.
import exec
import net
import settings
import unix
import server/listener

// Starts the server with these options, calls `play` with its port, and stops it.
pub fn with_built_server<E>(options: List<Text>, play: fn(net.Port) fails E) {
  program = Env.get("PROGRAM") else panic("PROGRAM isn't set")
  port = settings.port("PORT") else panic("PORT isn't set")
  command = exec.any_program(program, ["--listen", "127.0.0.1:{port}"] + options)
  :started(server) = exec.start(command, exec.Start { output: :pipe, error: :inherit })
    else panic("the server didn't start")
  if Exec.stream(server, :output)?.next() is none { panic("the server didn't start") }

  play(port)

  // On Windows, :term is a kill.
  stopped = exec.stop(server, :term, 10s)
  if stopped is not :exited(0) and Process.system() is not :windows {
    panic("the server didn't stop cleanly")
  }
}

// Reads up to the next line that begins with `label`, and returns the rest of that line.
pub fn read_field(edit player: listener.Connection, label: Str) -> Text {
  loop {
    line = player.read_line(4096).utf8_lossy()
    if line.starts_with("No:") { panic("a fair command was refused") }
    if line.strip_prefix(label) is some(rest) { return rest }
  }
}
