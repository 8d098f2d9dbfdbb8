// Finds the steps of a plan that can be taken at the same time.
import ./naming
import ./plan { Action, Step }
import ./tree

// A rename may need a new folder, so a plan has those two mixed.
type Stage = arranging | parting | deleting | pruning | transferring

table stage_of(action: Action) -> Stage {
  :move(_) or :make_folder => :arranging
  :set_aside(_, _)         => :parting
  :delete(_)               => :deleting
  :remove_folder           => :pruning
  :write(_)                => :transferring
}

// Each batch has to end before the next begins. Two steps keep their order if they're in different
// stages, or if one has a path at or below the other's, in any spelling.
pub fn batches(steps: [Step]) -> List<List<Step>> {
  steps.chunks_by(step => stage_of(step.action)).flat_map(stage => split(stage))
}

// Puts each step in the first batch after all that it has to wait for.
fn split(steps: [Step]) -> List<List<Step>> {
  // For each key, the first batch after the steps at that path, and after those below it.
  var after_path = Map<Text, Int>(), after_contents = Map<Text, Int>()
  var groups = List<List<Step>>()
  for step in steps {
    keys = paths_of(step).map(path => naming.key(path))
    var batch = 0
    for key in keys {
      batch = max(batch, after_contents.get(key) else 0)
      for top in tree.ancestors(key) + [key] { batch = max(batch, after_path.get(top) else 0) }
    }

    if batch == groups.size { groups.push([]) }
    groups[batch].push(step)
    for key in keys {
      after_path[key] = batch + 1
      for folder in tree.ancestors(key) {
        after_contents[folder] = max(batch + 1, after_contents.get(folder) else 0)
      }
    }
  }

  groups
}

pub fn paths_of(step: Step) -> List<Str> {
  if step.action is :move(to) | :set_aside(to, _) { [step.path, to] } else { [step.path] }
}
