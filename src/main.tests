// The tests of the whole program are in scenes/, with a file for each subject.
import server/scenarios

// Only this file can see `main`, so each scene starts from here.
pub fn on_new_machine(story: fn()) { scenarios.run(main, autostart: false, story) }
