// Files that a program has open or mapped, and edits that a file's times don't show.
import file_details
import io
import server/scenarios { CommandResult, Peers, main_host, wait, write_file }
import ../fake_store { FakeStore }
import ./helpers {
  at_each_moment, by_hand, changes_by, contents, is_stored, killed_sync, record_by_hand, settle,
  stored, sync_folder, synced, with_synced,
}

with scenarios, Peers = FakeStore {}

// Opens a file as a program would, unless it isn't there.
fn open_by_hand(path: Str) -> io.File? {
  var file: io.File? = none
  by_hand(machine => if machine.exists(path) { file = machine.open_to_write(path, create: false) })
  file
}

fn add_and_close(edit opened: io.File?, text: Str) {
  by_hand(_ => {
    file = opened.take() else panic("it isn't open")
    file.add(text)
    file.close()
  })
}

test "what's written to a file that's opened at any moment of a run survives" {
  set_time_limit(120s)
  with_synced("a=1", () => {
    supports_swaps = each(true, false)
    main_host().edit_disk(machine => machine.supports_swaps = supports_swaps)
    if each(true, false) { Peers.put("a", "theirs") } else { Peers.remove("a") }
    (outcome, opening) = at_each_moment(260, "--max-delete 100", () => open_by_hand("one/a"))
    var file = take opening else return
    if file is none { return }
    if Peers.files.is_empty() {
      expect outcome.stderr.starts_with("failed    delete a: it's busy\n")
    }

    // It may stay open through any number of runs.
    _ = sync_folder("one", "--max-delete 100")
    add_and_close(edit file, "+mine")
    _ = sync_folder("one", "--max-delete 100")
    settle()
    expect is_stored("1+mine") or is_stored("theirs+mine")
  })
}

// From now on, a run can't tell whether the files that are there are open.
fn become_another_user() { main_host().edit_disk(machine => machine.user = 1000) }

test "what's written to another user's file after a run replaced it becomes a conflict copy" {
  with_synced("d/log.txt=v1", () => {
    var file = open_by_hand("one/d/log.txt")
    become_another_user()
    Peers.put("d/log.txt", "v2")
    expect synced("one") == ["download d/log.txt (edited)"]

    add_and_close(edit file, "+mine")
    copy_name = "d/log (conflict 2027-03-01 from pc).txt"
    outcome = sync_folder("one", "--computer pc")
    expect outcome.stdout.lines()[0]
      == "conflict  {copy_name} (a version that was saved during a run)"
    expect outcome.exit_code == 1 and synced("one") == ["upload {copy_name} (added)"]
    expect stored() == "d/ {copy_name}=v1+mine d/log.txt=v2" and contents("one") == stored()
  })
}

test "a waiting file that's written to goes to the top as `recovered`, if its folder is gone" {
  with_synced("d/log=v1 a=1 b=2", () => {
    var file = open_by_hand("one/d/log")
    become_another_user()
    Peers.remove("d")
    expect synced("one", "--computer laptop") == ["delete d/ (here)", "delete d/log (here)"]

    add_and_close(edit file, " my new work")
    copy_name = "recovered (conflict 2027-03-01 from laptop)"
    outcome = sync_folder("one", "--computer laptop")
    expect outcome.exit_code == 1
      and outcome.stdout.lines()[0]
        == "conflict  {copy_name} (a version that was saved during a run)"
    expect synced("one", "--computer laptop") == ["upload {copy_name} (added)"]
    expect stored() == "a=1 b=2 {copy_name}=v1 my new work" and contents("one") == stored()
  })
}

type Fate = edited | deleted | deleted_with_folder

test "if a run can't tell that a file is open, it's kept just if it's written to before the next" (
  fate: Fate,
  is_written: Bool,
  is_killed: Bool,
  supports_swaps: Bool,
) {
  set_time_limit(120s)
  with_synced("d/a=old", () => {
    var file = open_by_hand("one/d/a")
    become_another_user()
    main_host().edit_disk(machine => machine.supports_swaps = supports_swaps)
    match fate {
      :edited => Peers.put("d/a", "new")
      :deleted => Peers.remove("d/a")
      :deleted_with_folder => Peers.remove("d")
    }

    if is_killed { _ = killed_sync(:one, 260) } else { _ = synced("one", "--max-delete 100") }
    add_and_close(edit file, if is_written { "+mine" } else { "" })
    outcome = sync_folder("one", "--max-delete 100")
    if not is_written and not is_killed {
      expect outcome == CommandResult { stdout: "Nothing was changed.\n" }
    }

    settle()
    expect is_stored("old+mine") == is_written and is_stored("new") == (fate is :edited)
    expect not is_stored("old")
    by_hand(machine => expect machine.list_names("one/.foldersync/held").is_empty())
  })
}

test "an edit that keeps the size is noticed, however soon or late it comes" {
  with_synced("a=1", () => {
    wait(each(0s, 1m))
    _ = synced("one")
    write_file("one/a", "2")
    wait(each(0s, 1m))
    expect synced("one") == ["upload a (edited)"]
  })
}

// Changes a file's bytes and not its times, as a store to a map may.
fn edit_unseen(path: Str, text: Str) {
  main_host().edit_disk(machine => machine.files[path] = copy text.bytes)
}

test "an edit that doesn't move a file's times is noticed, whenever in a run it was mapped" {
  set_time_limit(120s)
  with_synced("a=old", () => {
    wait(3s)
    if each(true, false) { _ = synced("one") }
    (_, opening) = at_each_moment(100, "", () => {
      // The first store does move them.
      file = open_by_hand("one/a")
      by_hand(_ => if file is some(mapped) { mapped.write_at(0, "o") })
      wait(3s)
      file
    })

    var file = take opening else return
    edit_unseen("one/a", "new")
    add_and_close(edit file, "")
    expect synced("one") == ["upload a (edited)"]
  })
}

test "an edit through a map that an earlier version missed is noticed" {
  with_synced("a=old", () => {
    edit_unseen("one/a", "new")
    var stamp = ""
    by_hand(machine => {
      file = file_details.metadata_in(machine, "one/a") else panic("it's there")
      stamp = "{file.size} {file.modified} {file.changed} {file.inode}"
    })

    record_by_hand("a", "old", stamp)
    expect changes_by("one") == ["upload a (edited)"]
  })
}
