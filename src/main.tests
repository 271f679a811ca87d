// Runs the real main on a simulated network, disk and clock, for the tests in scenes/.
import server/scenarios

pub const small_catalog: [u8] = embed "small_catalog.json"
pub const repair_catalog: [u8] = embed "repair_catalog.json"
pub const example_catalog: [u8] = embed "../example_catalog.json"

pub const arguments: [Str; 4] = ["--listen", "127.0.0.1:8090", "--catalog", "catalog.json"]

// Starts the server, and runs the scene. `saved` has the paths and contents of any data files.
pub fn with_server(catalog: [u8] = small_catalog, saved: [(Str, [u8])] = [], scene: fn()) {
  scenarios.run(main, settings: arguments, files: [("catalog.json", catalog)] + saved, scene)
}

// The same, with a server that three connections fill.
pub fn with_room_for_three(scene: fn()) {
  scenarios.run(
    main_for_three,
    settings: arguments,
    files: [("catalog.json", small_catalog)],
    scene,
  )
}

// Leaves it to the scene to start the server.
pub fn with_server_stopped(catalog: [u8], scene: fn()) {
  scenarios.run(main, autostart: false, files: [("catalog.json", catalog)], scene)
}

fn main_for_three() -> u8 {
  run(listener.Options { ..talk.options, max_connections: 3 }) catch _ { return 1 }
  0
}
