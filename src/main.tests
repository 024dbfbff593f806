// The tests of main are in whole_runs/, with a file for each subject. They run it against a fake
// service (press.tests) and fake checkers, in simulated time, and share the helpers in
// harness.tests.
import server/scenarios { peer_address }

// Runs `scene` on a simulated machine that has the program. It's here because main is private.
pub fn with_program(scene: fn()) {
  variables: [Str] = ["PUBLISH_URL={peer_address("press")}", "PUBLISH_TOKEN=placeholder"]
  scenarios.run(main, autostart: false, settings: variables, () => scene())
}
