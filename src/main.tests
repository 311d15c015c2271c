// A scene is a test that runs the real main on a simulated machine. scenes/ has a file of them for
// each subject.
import server/scenarios { run_command }
import ./scenes/helpers { with_draw }

pub fn with_machine(scene: fn()) { scenarios.run(main, autostart: false, scene) }

test "both helps list the corrections and rename" with scenarios {
  with_draw(() => {
    help = run_command(each("--help", "cup session"), input: "help\n").stdout
    for usage in [
      "correct WINNER LOSER [SCORE",
      "erase PLAYER ",
      "reinstate PLAYER",
      "rename PLAYER NAME",
    ] {
      expect help.contains(usage)
    }
  })
}
