// The record on the disk. Saving it whole takes too long to do for each step, so a run saves it
// before its first and after its last, and keeps a journal of the changes in between.
part of disk

pub const record_file = "{survey.own_folder}/record.json"

const journal_file = "{survey.own_folder}/journal"

// Returns none before the first sync. A journal only counts with the record that names it, so
// removing the record starts afresh.
pub fn LocalFolder.load_record(self) -> Record? {
  saved = @root.read(record_file) catch io.Error { reason: :missing, .. } { return none }
  var last = json.decode_saved<Record>(saved)
  id = copy last.journal else return last
  @read_log(journal_file, id, text => last.note(json.decode_saved<Event>(text)))
  last
}

// `current` has to include all that's in the journal, which this removes.
pub fn LocalFolder.save_record(self, current: Record, previous: Record) {
  @make_durable(current.tree(), previous)
  @root.save(record_file, json.encode(current))
  @root.remove(journal_file, durable: false)
}

// The user's programs may not have made their saves durable. If a power cut undid one after it was
// recorded, that would look like a newer change, and spread to the store. So those go first.
fn LocalFolder.make_durable(self, entries: Tree, recorded: Record) {
  var fresh = Set<Text>()
  for path, entry in entries {
    if entry is :skipped or recorded.entry(path) == some(entry) { continue }
    fresh.extend([path, tree.parent(path)])
  }

  file_changes.sync_reachable(@root, fresh.keys())
}

pub type Journal { file: io.File, id: Text }

// Saves `current`, and begins a journal that goes on from it. Anything in `local` may be recorded
// there.
pub fn LocalFolder.begin_journal(self, current: Record, previous: Record, local: Tree) -> Journal {
  @make_durable(local, previous)
  id = codec.hex(Random.bytes(8))
  @save_record(Record { ..current, journal: id }, previous)
  Journal { file: @root.open_to_write(journal_file), id }
}

// Frees the journal's room. `current` has to be the saved record with all of its journal.
pub fn LocalFolder.restart_journal(self, current: Record) -> Journal {
  @begin_journal(current, previous: current, local: Tree())
}

// Any event outlasts a kill. Only a beginning has to outlast a power cut, since a change whose end
// is lost is just under way again.
pub fn Journal.add(self, event: Event) {
  @file.add(log_lines.seal(@id, json.encode(event)))
  if event is :begun(_) { as_cleanup(() => @file.sync()) }
}
