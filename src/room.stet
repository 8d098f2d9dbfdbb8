// Shares out the room on the disk. The record and the journal come before any download, since the
// user's own changes can't be sent without them.
import ./disk { LocalFolder }
import ./downloads
import ./needs { Costs, Need }
import ./plan { Step }
import ./record { Record }
import ./survey { Survey }

// How many of the first of `wanted` there's room for now. They have to be sorted by their contents.
pub fn count_fitting(folder: LocalFolder, current: Record, wanted: [Need]) -> Size {
  costs = Costs(folder, current)

  // The free space leaves out any quota, so it only says how much room is worth trying to take.
  at_most = costs.fit(wanted, folder.free_space())
  costs.fit(wanted[..at_most.count], folder.try_room(at_most.bytes)).count
}

// Returns whether there was room to spare for taking the steps. If there wasn't, it gives up
// downloads until there is: first those that no step can use, and then the largest.
pub fn make_way(folder: LocalFolder, edit remote: Survey, current: Record, steps: [Step]) -> Bool {
  called_for = Costs(folder, current).of_steps(steps, folder.unreported_downloads().size)
  var shortfall = called_for - folder.try_room(min(called_for, folder.free_space()))
  if shortfall == 0 { return true }

  usable = downloads.usable(remote, steps)
  var dropped = Set<Text>()
  for (name, size) in folder.waiting_files()
      .sorted_by(((name, size)) => (usable.has(name), -size)) {
    if shortfall <= 0 { break }
    folder.drop_download(name)
    dropped.add(name)
    shortfall -= size
  }

  remote.give_up_downloads(name => dropped.has(name))
  if shortfall > 0 { give_up_downloads(folder, edit remote) }
  false
}

// This frees the room of their log too.
pub fn give_up_downloads(folder: LocalFolder, edit remote: Survey) {
  downloads.discard(folder)
  folder.make_own_folders()
  remote.give_up_downloads(_ => true)
}
