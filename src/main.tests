// Runs the real main on a simulated network, disk and clock, for the tests in src/scenes/.
import server/scenarios
import ./scenes/steps { sign_in_scorers, start_server }

// The connections "ann" and "bob" are signed in as those scorers, and any other is a reader's.
pub fn with_server(scene: fn()) {
  with_stopped_server(() => {
    start_server()
    sign_in_scorers()
    scene()
  })
}

// Nobody is connected yet. Three quarters of the connections may be readers'.
pub fn with_small_server(max_connections: Int, scene: fn()) {
  scenarios.run(() => run_with_room(max_connections), autostart: false, () => {
    start_server()
    scene()
  })
}

fn run_with_room(max_connections: Int) -> u8 {
  run(listener.Options { ..talk.options, max_connections }) catch _ { return 1 }
  0
}

pub fn with_stopped_server(scene: fn()) { scenarios.run(main, autostart: false, scene) }
