// A plan leaves alone what the surveys found to be ignored. But it knows no patterns, so one of its
// conflict copies could get a name that's ignored, or take something ignored along.
import ./ignore { Rules }
import ./naming
import ./plan { Step }
import ./survey { Survey }
import ./tree { Side }

// Returns the keys of the paths on one side that mustn't be set aside, since that would move
// something that's ignored, or move something to where it would be.
pub fn stuck_keys(steps: [Step], side: Side, found: Survey, rules: Rules) -> Set<Text> {
  var keys = Set<Text>()
  if not steps.any(step => may_get_stuck(step)) { return keys }

  // Where the survey found each path that the steps so far have left.
  var origins = Map.of(found.items.keys(), path => (copy path, copy path))
  for step in steps.filter(step => step.side == side) {
    (:move(to) | :set_aside(to, _)) = step.action else continue
    origin = copy origins[step.path]
    inside = if found.entry(origin) is some(:folder) {
      tree.contents(origins, step.path)
    } else {
      []
    }

    for path in inside + [step.path] {
      item = found.items[origins[path]]
      moved = "{to}{path[step.path.size..]}"
      is_ignored = item.ignored is not none or rules.ignores(moved, ignore.kind_of(item.entry))
      if is_ignored and may_get_stuck(step) { keys.add(naming.key(origin)) }
      tree.move(edit origins, path, moved)
    }
  }

  keys
}

// A second spelling may be a folder, or be taken for a rename. And other computers would delete a
// file that got an ignored name in the store.
fn may_get_stuck(step: Step) -> Bool {
  step.action is :set_aside(_, clash) and (clash is :same_name or step.side is :remote)
}

// Any other conflict copy is made, but stays here if its name is ignored.
pub fn without_transfers(take steps: List<Step>, rules: Rules) -> List<Step> {
  claim every step: Step {
    result.has(step) == ((old steps).has(step) and not transfers_ignored(step, rules))
  }

  steps.retain(step => not (step.action is :write(_) and rules.ignores(step.path, :file)))
  steps
}

pub spec fn transfers_ignored(step: Step, rules: Rules) -> Bool {
  step.action is :write(_) and rules.ignores(step.path, :file)
}
