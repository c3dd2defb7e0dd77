// A scene is a test that runs the real server on a simulated network, disk and clock. The scenes
// are in src/scenes, which has a file for each subject.
import server/scenarios

pub fn with_server(scene: fn()) { scenarios.run(main, scene) }
