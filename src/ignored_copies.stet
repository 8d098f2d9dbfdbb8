// A plan leaves alone what the surveys found to be ignored. But it knows no patterns, so one of its
// conflict copies could get a name that's ignored, or take something ignored along.
import ./ignore { Rules }
import ./naming
import ./plan { Step }
import ./survey { Survey }
import ./tree { Side }

// Returns the keys of the paths whose spellings on one side have to be left as they are. Parting
// them would move something that's ignored, or move something to where it would be.
pub fn inseparable(steps: [Step], side: Side, found: Survey, rules: Rules) -> Set<Text> {
  var keys = Set<Text>()
  if not steps.any(step => step.action is :set_aside(_, :same_name)) { return keys }

  // Where the survey found each path that the steps so far have left.
  var origins = Map.of(found.items.keys(), path => (copy path, copy path))
  for step in steps.filter(step => step.side == side) {
    (:move(to) | :set_aside(to, _)) = step.action else continue
    origin = copy origins[step.path]
    inside = if found.entry(origin) is some(:folder) {
      tree.contents(origins, step.path)
    } else {
      []
    }

    for path in inside + [step.path] {
      item = found.items[origins[path]]
      moved = "{to}{path[step.path.size..]}"
      is_ignored = item.ignored is not none or rules.ignores(moved, ignore.kind_of(item.entry))
      if is_ignored and step.action is :set_aside(_, :same_name) { keys.add(naming.key(origin)) }
      tree.move(edit origins, path, moved)
    }
  }

  keys
}

// Any other conflict copy is made, but stays on its own side if its name is ignored.
pub fn without_transfers(take steps: List<Step>, rules: Rules) -> List<Step> {
  steps.retain(step => not (step.action is :write(_) and rules.ignores(step.path, :file)))
  steps
}
