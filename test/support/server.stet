// Starts and stops the built server, which reads the catalog.json in the script's own folder.
import exec
import io
import net
import settings
import system { Setting }
import unix

// A script that needs more ports may use the next few.
pub fn first_port() -> net.Port { settings.port("PORT") else panic("PORT isn't set") }

pub fn save_catalog(catalog: [u8]) { io.save("catalog.json", catalog) }

pub fn command(port: net.Port, folder: Str) -> exec.Command {
  program = Env.get("PROGRAM") else panic("PROGRAM isn't set")
  address = "127.0.0.1:{port}"
  exec.any_program(program, ["--listen", address, "--catalog", "catalog.json", "--data", folder])
}

// Returns once the server is listening.
pub fn start(port: net.Port, folder: Str = "data", memory: Setting? = none) -> exec.Child {
  var options = exec.Start { output: :pipe, error: :inherit }
  if memory is some(value) {
    options.settings.push(exec.EnvVar { name: "STET_MEMORY", value })
  }

  :started(child) = exec.start(command(port, folder), options) else panic("the server didn't start")
  if Exec.stream(child, :output)?.next() is none { panic("the server didn't start") }
  child
}

pub fn stop(child: exec.Child, signal: unix.SignalKind = :term, grace: Duration = 10s) {
  if exec.stop(child, signal, grace) is not :exited(0) { panic("the server didn't stop cleanly") }
}

// Serves the catalog on the first port, with no data and this much memory, while `f` runs.
pub fn serve_limited<E>(catalog: Str, memory: Setting, f: fn() fails E) {
  save_catalog(catalog)
  child = start(first_port(), memory: memory)
  f()
  stop(child, grace: 30s)
  io.remove_tree("data")
}
