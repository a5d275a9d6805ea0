// Runs the real main on a simulated network, disk and clock, for the tests in scenes/.
import server/scenarios { run_command, start }
import ./old_build { Change }
import ./scenes/client { commit, send }

pub fn with_server(scenario: fn()) {
  scenarios.run(main, settings: ["--listen", "127.0.0.1:8090"], scenario)
}

// The PUTs are the server's first commit, and the connection `reader` has a view of it.
pub fn with_view_of(puts: List<Text>, scenario: fn()) {
  with_server(() => {
    _ = commit("writer", puts)
    expect send("reader", "OPEN") == "OK \{\"version\":1,\"documents\":{puts.size}}"
    scenario()
  })
}

// The folder data has one commit by an old build, and the server hasn't been started.
pub fn with_old_data(changes: [Change], rules: old_build.Rules, scenario: fn()) {
  scenarios.run(
    () => {
      if Env.get("BUILD") != "old" { return main() }
      old_build.commit(changes, rules) catch e { panic("the old build failed: {e}") }
      0
    },
    autostart: false,
    () => {
      expect run_command("BUILD=old").exit_code == 0
      scenario()
    },
  )
}

pub fn start_on(folder: Str) { start(["--listen", "127.0.0.1:8090", "--data", folder]) }
