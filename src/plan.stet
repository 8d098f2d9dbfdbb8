// Compares both sides with the record of the last sync, and lists the steps that make them the
// same. Nothing here touches a file or the network.
part plan_moves, plan_names

import ./naming
import ./tree { Digest, Entry, Side, Tree }
import ./verdict { Verdict }

// `side` is the one that changes.
pub data Step { side: Side, path: Text, action: Action }

pub type Action =
  | move(to: Text)              // Follows a rename on the other side.
  | set_aside(to: Text, Clash)  // Renames it to a conflict copy.
  | delete(Digest)
  | remove_folder
  | make_folder
  | write(Transfer)  // Copies the file from the other side.

pub type Clash = both_changed | file_and_folder | same_name

// `replaces` is the version that's overwritten. `is_restore` says that this side had deleted it.
pub data Transfer { digest: Digest, replaces: Digest?, is_restore: Bool }

// The three trees as they'll be after the renames among `steps`. Nothing at or below a path in
// `skipped` is touched, on either side.
type Draft {
  base: Tree,
  local: Tree,
  remote: Tree,
  today: Text,
  skipped: Set<Text> = Set(),
  steps: List<Step> = [],
  recorded: ProofOnly<Tree>,
}
  claim every _, entry in @base { holds(@recorded, entry) }
  claim every step in @steps { destroyed_by(step) is none }
  claim every method except [tree] { identical(@recorded, old @recorded) }

spec fn holds(entries: Tree, wanted: Entry) -> Bool {
  any _, entry in entries { entry == wanted }
}

// The version that a step deletes or overwrites.
spec fn destroyed_by(step: Step) -> Digest? {
  match step.action {
    :delete(digest) => digest
    :write(transfer) => transfer.replaces
    :move(_) | :set_aside(_, _) | :remove_folder | :make_folder => none
  }
}

// The steps have to be taken in order, since each may make room for a later one. `today` goes in
// the names of conflict copies.
pub fn steps(take base: Tree, take local: Tree, take remote: Tree, today: Str) -> List<Step> {
  // Whatever the renames and conflicts, no step destroys bytes that were written since the last
  // sync.
  claim every step in result {
    if destroyed_by(step) is some(digest) { holds(old base, :file(digest)) }
  }

  var draft = Draft { recorded: proof_only(base), base, local, remote, today }
  draft.settle_names()
  for side in Side.all { draft.follow_moves(side) }

  surviving = draft.surviving_folders()
  occupied = draft.occupied_folders(surviving)
  draft.set_conflicts_aside(occupied)

  prove identical(draft.recorded, old base)
  paths = draft.paths()
  file_steps = paths.filter_map(path => draft.file_step(path))
  prove every step in file_steps {
    if destroyed_by(step) is some(digest) { holds(draft.recorded, :file(digest)) }
  }

  draft.steps
    + file_steps.filter(step => step.action is :delete(_))
    + draft.folder_steps(paths, surviving, occupied)
    + file_steps.filter(step => step.action is :write(_))
}

fn Draft.tree(self, side: Side) -> edit Tree {
  match side {
    :local => @local
    :remote => @remote
  }
}

// Every path on either side that may be touched. A folder comes before what's in it.
fn Draft.paths(self) -> List<Text> {
  var paths = @local.keys() + @remote.keys().filter(path => not @local.has(path))
  paths.retain(path => not tree.is_within(path, @skipped))
  paths.sort()
  paths
}

fn Draft.verdict(self, path: Str) -> Verdict {
  verdict.decide(
    tree.digest_at(@base, path),
    tree.digest_at(@local, path),
    tree.digest_at(@remote, path),
  )
}

fn Draft.file_survives(self, path: Str) -> Bool {
  match @verdict(path) {
    :in_sync => tree.digest_at(@local, path) is not none
    :copy_to(_) | :keep_both => true
    :delete_from(_) => false
  }
}

// A folder that one side deleted survives if anything in it does, such as a file that the other
// side added or edited.
fn Draft.surviving_folders(self) -> Set<Text> {
  var folders = Set<Text>()
  for path in @paths() {
    here = tree.has_folder(@local, path)
    there = tree.has_folder(@remote, path)
    is_kept = if tree.has_folder(@base, path) { here and there } else { here or there }
    if is_kept { folders.add(path) }
    if is_kept or @file_survives(path) { add_ancestors(edit folders, path) }
  }

  folders
}

// A folder with something skipped in it can't be removed yet, but that's no reason to bring it back
// on the side that deleted it.
fn Draft.occupied_folders(self, surviving: Set<Text>) -> Set<Text> {
  var folders = copy surviving
  for path in @skipped { add_ancestors(edit folders, path) }
  folders
}

fn add_ancestors(edit folders: Set<Text>, path: Str) {
  for folder in tree.ancestors(path) { folders.add(folder) }
}

// Renames one of each two things that want the same path. The copy is then like any new file.
fn Draft.set_conflicts_aside(edit self, folders: Set<Text>) {
  var taken = Set.of((@base.keys() + @local.keys() + @remote.keys()).map(path => naming.key(path)))
  for path in @paths() {
    if @verdict(path) is :keep_both {
      @set_aside(:local, path, :both_changed, edit taken)
      @base.swap_remove(path)  // The store's version arrives as a new file.
    } else if folders.has(path) and @file_survives(path) {
      side: Side = if tree.digest_at(@local, path) is none { :remote } else { :local }
      @set_aside(side, path, :file_and_folder, edit taken)
    }
  }
}

fn Draft.set_aside(edit self, side: Side, path: Str, clash: Clash, edit taken: Set<Text>) {
  to = naming.conflict_copy(path, @today, edit taken)
  move_with_contents(edit @tree(side), path, to)
  @steps.push(Step { side, path, action: :set_aside(to, clash) })
}

fn Draft.file_step(self, path: Str) -> Step? {
  // A file is only deleted or overwritten if it's as the last sync left it.
  claim if result is some(step) and destroyed_by(step) is some(digest) {
    @base.get(path) == some(:file(digest)) and holds(@recorded, :file(digest))
  }

  match @verdict(path) {
    :in_sync => none
    :keep_both => panic("a conflict was left unsettled")
    :delete_from(side) => {
      digest = tree.digest_at(@tree(side), path) else panic("only a file is deleted")
      Step { side, path, action: :delete(digest) }
    }
    :copy_to(side) => {
      digest = tree.digest_at(@tree(side.other()), path) else panic("only a file is copied")
      replaces = tree.digest_at(@tree(side), path)
      is_restore = replaces is none and tree.digest_at(@base, path) is not none
      Step { side, path, action: :write(Transfer { digest, replaces, is_restore }) }
    }
  }
}

// Removes the folders that don't survive, innermost first, and then makes those that are missing.
fn Draft.folder_steps(
  self,
  paths: [Text],
  surviving: Set<Text>,
  occupied: Set<Text>,
) -> List<Step> {
  claim every step in result { destroyed_by(step) is none }

  var removals = List<Step>(), additions = List<Step>()
  for path in paths {
    for side in Side.all {
      exists = tree.has_folder(@tree(side), path)
      if exists and not occupied.has(path) {
        removals.push(Step { side, path, action: :remove_folder })
      }

      if surviving.has(path) and not exists {
        additions.push(Step { side, path, action: :make_folder })
      }
    }
  }

  removals.reversed() + additions
}
