// Compares both sides with the record of the last sync, and lists the steps that make them the
// same. Nothing here touches a file or the network.
part plan_conflicts, plan_moves, plan_names, plan_proofs, plan_rules

import ./conflict_label
import ./naming { Byline }
import ./tree { Digest, Entry, Side, Tree }
import ./verdict { Verdict }

// `side` is the one that changes.
pub data Step { side: Side, path: Text, action: Action }

pub type Action =
  | move(to: Text)              // Follows a rename on the other side.
  | set_aside(to: Text, Clash)  // Renames it to a conflict copy.
  | delete(Digest)
  | remove_folder
  | make_folder
  | write(Transfer)  // Copies the file from the other side.

pub type Clash = both_changed | file_and_folder | same_name

// `replaces` is the version that's overwritten. `is_restore` says that this side had deleted it.
pub data Transfer { digest: Digest, replaces: Digest?, is_restore: Bool }

// The three trees as they'll be after the renames among `steps`. Nothing at or below a path in
// `skipped` is touched, on either side.
type Draft {
  base: Tree,
  local: Tree,
  remote: Tree,
  byline: Byline,
  forgotten: Set<Text>,
  skipped: Set<Text> = Set(),
  steps: List<Step> = [],
  recorded: ProofOnly<Tree>,
}
  claim every _, entry in @base { holds(@recorded, entry) }
  claim every step in @steps { destroyed_by(step) is none }
  claim every step in @steps { is_named_for_its_side(step, @byline) }
  claim every method except [tree] {
    identical(@recorded, old @recorded) and @byline == old @byline
  }

spec fn holds(entries: Tree, wanted: Entry) -> Bool {
  any _, entry in entries { entry == wanted }
}

// The version that a step deletes or overwrites.
spec fn destroyed_by(step: Step) -> Digest? {
  match step.action {
    :delete(digest) => digest
    :write(transfer) => transfer.replaces
    :move(_) | :set_aside(_, _) | :remove_folder | :make_folder => none
  }
}

// The steps have to be taken in order, since each may make room for a later one. `byline` goes in
// the names of conflict copies. `forgotten` has the keys of paths that `base` has lost track of.
pub fn steps(
  take base: Tree,
  take local: Tree,
  take remote: Tree,
  byline: Byline,
  forgotten: Set<Text> = Set(),
) -> List<Step> {
  // Whatever the renames and conflicts, no step destroys bytes that were written since the last
  // sync.
  claim every step in result {
    if destroyed_by(step) is some(digest) { holds(old base, :file(digest)) }
  }

  // A version that's set aside in the store never gets this computer's name.
  claim every step in result { is_named_for_its_side(step, byline) }

  // The rest is claimed here of trees in which no two names differ only in case. `plan_files`
  // claims it of any trees, from when their names are settled.
  spec trees = Trees { base: old base, local: old local, remote: old remote }
  claim if not trees.has_twins() { follows_rule(result, trees, trees.skipped()) }

  // The harm to rule out: an edit is destroyed, because some other recorded file has its bytes.
  claim if not trees.has_twins() {
    every step in result {
      if destroyed_by(step) is some(digest) and not is_in(step.path, trees.skipped()) {
        file_at(old base, step.path) == digest or any rename in result {
          rename.action == :move(step.path) and file_at(old base, rename.path) == digest
        }
      }
    }
  }

  var draft = Draft { recorded: proof_only(base), base, local, remote, byline, forgotten }
  draft.settle_names()
  respellings = replace(edit draft.steps, [])
  spec named = draft
  rest = draft.plan_files()
  prove if not trees.has_twins() { follows_rule(rest, trees, trees.skipped()) } by {
    prove identical(named.trees(), trees)
    prove every top in named.skipped { trees.skipped().has(top) }
    prove every path: Text {
      if is_in(path, named.skipped.keys()) { is_in(path, trees.skipped()) }
    }
  }

  respellings + rest
}

// The rest of the plan, once each name has a single spelling.
fn Draft.plan_files(take self) -> List<Step> {
  proved require @steps.is_empty()
  claim follows_rule(result, (old self).trees(), (old @skipped).keys())
  claim every step in result { is_named_for_its_side(step, old @byline) }
  claim every step in result {
    if destroyed_by(step) is some(digest) { holds(old @recorded, :file(digest)) }
  }

  spec start = self
  @follow_moves(:local, proof_only(start))
  @follow_moves(:remote, proof_only(start))
  spec followed = self
  spec moves = @steps
  var plan = replace(edit @steps, [])
  resolution = @resolve()
  spec rest = resolution
  plan += resolution
  prove every step in plan {
    if step.action is :set_aside(_, :file_and_folder) {
      followed.needs_folder(step.path) and start.needs_folder(step.path)
    }
  }

  prove every path: Text {
    followed.skips(path) or obeys(plan, path, followed.versions(path))
  } by {
    if not followed.skips(path) { obeys_after(moves, rest, path, followed.versions(path)) }
  }

  prove every step in plan {
    if step.action is :move(_) { moves.has(step) }
  }

  prove every path: Text {
    if is_moved(moves, path) { is_moved(plan, path) }
  }

  plan
}

// The steps that follow the renames.
fn Draft.resolve(take self) -> List<Step> {
  proved require @steps.is_empty()
  claim every path: Text {
    (old self).skips(path) or obeys(result, path, (old self).versions(path))
  }

  claim every step in result { step.action is not :move(_) }
  claim every step in result { is_named_for_its_side(step, old @byline) }
  claim every step in result {
    if step.action is :set_aside(_, :file_and_folder) { (old self).needs_folder(step.path) }
  }

  claim every step in result {
    if destroyed_by(step) is some(digest) { holds(old @recorded, :file(digest)) }
  }

  spec start = self
  var paths = @paths()
  surviving = @surviving_folders(paths)
  occupied = @occupied_folders(surviving)
  spec first_paths = paths
  copies = @set_conflicts_aside(paths, occupied)
  paths += copies
  paths.sort()
  prove every path in first_paths { paths.has(path) }
  prove every path in copies { paths.has(path) }

  file_steps = @file_steps(paths)
  plan = in_order(@steps, file_steps, @folder_steps(paths, surviving, occupied))
  prove every path: Text { start.skips(path) or obeys(plan, path, start.versions(path)) } by {
    if not start.skips(path) {
      obeys_at(path, plan, file_steps, first_paths, copies, paths, start, self)
    }
  }

  plan
}

// Deletions make room for folders, and folders for the files that are written.
fn in_order(set_asides: [Step], file_steps: [Step], folder_steps: [Step]) -> List<Step> {
  proved require every step in file_steps { step.action is :delete(_) | :write(_) }
  claim every step in set_asides { result.has(step) }
  claim every step in file_steps { result.has(step) }
  claim every step in result {
    set_asides.has(step) or file_steps.has(step) or folder_steps.has(step)
  }

  set_asides
    + file_steps.filter(step => step.action is :delete(_))
    + folder_steps
    + file_steps.filter(step => step.action is :write(_))
}

fn Draft.tree(self, side: Side) -> edit Tree {
  match side {
    :local => @local
    :remote => @remote
  }
}

// Every path on either side that may be touched. A folder comes before what's in it.
fn Draft.paths(self) -> List<Text> {
  claim every path: Text {
    result.has(path) == ((@local.has(path) or @remote.has(path)) and not @skips(path))
  }

  claim result.all_distinct(path => path)

  var paths = @local.keys() + @remote.keys().filter(path => not @local.has(path))
  prove paths.all_distinct(path => path)
  paths.retain(path => not tree.is_within(path, @skipped))
  prove paths.all_distinct(path => path)
  paths.sort()
  paths
}

fn Draft.verdict(self, path: Str) -> Verdict {
  claim result == @versions(path).verdict()

  verdict.decide(
    tree.digest_at(@base, path),
    tree.digest_at(@local, path),
    tree.digest_at(@remote, path),
  )
}

fn Draft.file_survives(self, path: Str) -> Bool {
  match @verdict(path) {
    :in_sync => tree.digest_at(@local, path) is not none
    :copy_to(_) | :keep_both => true
    :delete_from(_) => false
  }
}

// A folder that one side deleted survives if anything in it does, such as a file that the other
// side added or edited.
fn Draft.surviving_folders(self, paths: [Text]) -> Set<Text> {
  proved require every path in paths { @local.has(path) or @remote.has(path) }
  claim every folder in result { @trees().has_folder(folder) }

  var folders = Set<Text>()
  for path in paths {
    here = tree.has_folder(@local, path)
    there = tree.has_folder(@remote, path)
    is_kept = if tree.has_folder(@base, path) { here and there } else { here or there }
    if is_kept { folders.add(path) }
    if is_kept or @file_survives(path) { add_ancestors(edit folders, path) }
  }

  folders
}

// A folder with something skipped in it can't be removed yet, but that's no reason to bring it back
// on the side that deleted it.
fn Draft.occupied_folders(self, surviving: Set<Text>) -> Set<Text> {
  claim every folder in result {
    surviving.has(folder) or any top in @skipped { tree.is_below(top, folder) }
  }

  var folders = copy surviving
  for path in @skipped { add_ancestors(edit folders, path) }
  folders
}

fn add_ancestors(edit folders: Set<Text>, path: Str) {
  claim every folder in folders { (old folders).has(folder) or tree.is_below(path, folder) }

  for folder in tree.ancestors(path) { folders.add(folder) }
}

fn Draft.file_steps(self, paths: [Text]) -> List<Step> {
  claim are_file_steps(result, paths, self)
  claim every step in result { step.action is :delete(_) | :write(_) }
  claim every step in result {
    if destroyed_by(step) is some(digest) { holds(@recorded, :file(digest)) }
  }

  paths.filter_map(path => @file_step(path))
}

fn Draft.file_step(self, path: Str) -> Step? {
  // A file is only deleted or overwritten if it's as the last sync left it.
  claim if result is some(step) and destroyed_by(step) is some(digest) {
    @base.get(path) == some(:file(digest)) and holds(@recorded, :file(digest))
  }

  claim (result is none) == (@versions(path).verdict() is :in_sync)
  claim if result is some(step) { step.path == path and is_file_step(step, @versions(path)) }

  match @verdict(path) {
    :in_sync => none
    :keep_both => panic("a conflict was left unsettled")
    :delete_from(side) => {
      digest = tree.digest_at(@tree(side), path) else panic("only a file is deleted")
      Step { side, path, action: :delete(digest) }
    }
    :copy_to(side) => {
      digest = tree.digest_at(@tree(side.other()), path) else panic("only a file is copied")
      replaces = tree.digest_at(@tree(side), path)
      is_restore = replaces is none and tree.digest_at(@base, path) is not none
      Step { side, path, action: :write(Transfer { digest, replaces, is_restore }) }
    }
  }
}

// Removes the folders that don't survive, innermost first, and then makes those that are missing.
fn Draft.folder_steps(
  self,
  paths: [Text],
  surviving: Set<Text>,
  occupied: Set<Text>,
) -> List<Step> {
  claim every step in result { step.action is :remove_folder | :make_folder }

  var removals = List<Step>(), additions = List<Step>()
  for path in paths {
    for side in Side.all {
      exists = tree.has_folder(@tree(side), path)
      if exists and not occupied.has(path) {
        removals.push(Step { side, path, action: :remove_folder })
      }

      if surviving.has(path) and not exists {
        additions.push(Step { side, path, action: :make_folder })
      }
    }
  }

  removals.reversed() + additions
}
