// The tests of the whole command are in src/command/, with a file for each subject.
import server/scenarios

// Plays a scene on a simulated machine, where `run_command` runs the real main.
pub fn with_command(scene: fn()) { scenarios.run(main, autostart: false, scene) }
