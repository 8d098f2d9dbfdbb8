import ./plain_paths { is_at_or_below }
import ./tree { Side }

table Spot | path: Str {
  a        | "a"
  upper_a  | "A"
  ab       | "ab"
  a_b      | "a/b"
  a_c      | "a/c"
  a_b_c    | "A/b/c"
  b        | "b"
}

type Deed = move(Spot) | make_folder | remove_folder

type Deeds = List<(Side, Spot, Deed)> where it.size <= 12

fn meet(first: Step, second: Step) -> Bool {
  others = paths_of(second).map(path => path.lower_ascii())
  paths_of(first).map(path => path.lower_ascii()).any(one => {
    others.any(other => is_at_or_below(one, other) or is_at_or_below(other, one))
  })
}

test "each step is taken once, and after each earlier one whose paths meet its own" (deeds: Deeds) {
  var steps = List<Step>()
  for (side, spot, deed) in deeds {
    action: Action = match deed {
      :move(to) => :move(to.path)
      :make_folder => :make_folder
      :remove_folder => :remove_folder
    }

    steps.push_unique(Step { side, path: spot.path, action })
  }

  groups = batches(steps)
  places = steps.map(step => groups.find_where(group => group.has(step)) else panic("it's lost"))
  expect groups.sum(group => group.size) == steps.size
  for later, step in steps {
    for earlier in 0..later {
      if meet(steps[earlier], step) { expect places[earlier] < places[later] }
    }
  }
}
