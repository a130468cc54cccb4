// These tests run the real main on a simulated machine.
import server/scenarios { CommandResult, run_command }

fn with_tool(scene: fn()) { scenarios.run(main, autostart: false, scene) }

test "prints the masses that fit" with scenarios {
  with_tool(() => {
    expect run_command("200 -t 5ppm") == CommandResult { stdout: "199.999 to 200.001 Da\n" }
  })
}
