// Checks how the built server protects its data: from a second server, from the machine's other
// users, and from being overwritten once it's damaged.
import exec
import io
import net
import unix { FileInfo }
import ./support/catalogs { example_catalog }
import ./support/client { connect, expect_reply, learned }
import ./support/server

fn open_session() -> net.Conn {
  client = connect()
  expect_reply(client, "open diesel-van 30 no-crank", "session ")
  client
}

fn confirm_repair(client: net.Conn) {
  expect_reply(client, "confirm battery", "confirmed diesel-van battery\n")
}

fn expect_no_start(port: net.Port, folder: Str, exit_code: Int) {
  ending = exec.run(server.command(port, folder), timeout: 1m)
  if ending.code() != exit_code { panic("the server exited with the wrong code") }
  if ending.unchecked_output.contains("listening") { panic("the server listened") }
}

fn data_files() -> List<Path> {
  files = io.walk("data", _ => true).map(entry => entry.path)
  if files.is_empty() { panic("nothing was saved") }
  files
}

fn second_server_is_refused(port: net.Port) {
  first = server.start(port)
  client = open_session()
  expect_no_start(port + 1, "data", exit_code: 3)
  expect_no_start(port, "other-data", exit_code: 1)

  confirm_repair(client)
  if learned("diesel-van") != ["repairs battery 1"] { panic("the counts are wrong") }
  server.stop(first)
}

fn expect_private_data() {
  folder: Path = "data"
  for path in data_files() + [folder] {
    :ok(metadata) = FileInfo.stat(:path(path), false) else panic("a file's mode can't be read")
    if (metadata.mode & 0o077) != 0 { panic("the group or others have access to the data") }
  }
}

fn data_is_private(port: net.Port) {
  child = server.start(port)
  confirm_repair(open_session())
  expect_private_data()
  server.stop(child, :int)
  expect_private_data()
}

fn damaged_data_is_left_alone(port: net.Port) {
  child = server.start(port)
  confirm_repair(open_session())
  server.stop(child)

  files = data_files()
  damage = files.map(file => "x".repeat(io.read(file).size))
  for i, file in files { io.save(file, damage[i]) }

  expect_no_start(port, "data", exit_code: 4)
  if data_files().map(file => io.read_text(file)) != damage {
    panic("the server changed its damaged data")
  }
}

fn main() {
  port = server.first_port()
  server.save_catalog(example_catalog)
  second_server_is_refused(port)
  io.remove_tree("data")
  data_is_private(port)
  io.remove_tree("data")
  damaged_data_is_left_alone(port)
}
