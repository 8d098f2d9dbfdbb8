// What a user may do to a few paths that clash by case and as folders, for random histories.
import io
import server/scenarios { Peers }
import ../fake_store { FakeStore }
import ../tree
import ./helpers { Computer, by_hand }

with scenarios, Peers = FakeStore {}

pub table Spot | path: Str {
  a            | "a"
  upper_a      | "A"
  b            | "b"
  a_b          | "a/b"
  b_a          | "b/a"
}

// `slip_in` writes straight to the store, as another program might.
pub type Act = write(Spot) | make_folder(Spot) | remove(Spot) | rename(Spot, Spot) | slip_in(Spot)

pub fn Act.enact(self, computer: Computer, text: Str) {
  match self {
    :write(spot) | :make_folder(spot) | :remove(spot) => by_hand(machine => {
      path = "{computer.name}/{spot.path}"
      if not can_make(machine, path) { return }
      machine.remove_tree(path)
      if self is :make_folder(_) { machine.make_folders(path) }
      if self is :write(_) {
        machine.make_folders(tree.parent(path))
        machine.save(path, text)
      }
    })
    :rename(source, target) => rename_if_possible(computer, source, target)
    :slip_in(spot) => if not Peers.files.has(tree.parent(spot.path)) {
      Peers.remove(spot.path)
      Peers.put(spot.path, text)
    }
  }
}

pub fn rename_if_possible(computer: Computer, source: Spot, target: Spot) {
  by_hand(machine => {
    (from, to) = ("{computer.name}/{source.path}", "{computer.name}/{target.path}")
    is_possible = machine.exists(from) and not machine.exists(to) and can_make(machine, to)
    if is_possible and not to.starts_with("{from}/") {
      machine.make_folders(tree.parent(to))
      machine.rename(from, to)
    }
  })
}

fn can_make(machine: io.Folder, path: Str) -> Bool {
  machine.stat(tree.parent(path))?.kind != some(:file)
}
