// Puts the real main on a simulated machine. The tests that run it are in tests/, a file for each
// subject, and the helpers that they share are in tests/support/.
import server/scenarios

pub fn with_machine(scene: fn()) {
  scenarios.run(main, autostart: false, files: [("first", "280 0.5"), ("other", "1 2")], scene)
}
