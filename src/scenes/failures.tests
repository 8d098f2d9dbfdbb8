// Runs that meet a failing disk, network or store.
import server/scenarios { CommandResult, Peers, write_file }
import ../fake_store { FakeStore }
import ./helpers {
  by_hand, is_stored, settle, stored, sync_folder, sync_with_faults, synced, with_synced,
}

with scenarios, Peers = FakeStore {}

test "whatever fails while changes go up, the next run finishes the job" {
  set_time_limit(120s)
  with_synced("edited=1 moved=2 d/deleted=3", () => {
    for name in ["edited", "e/added"] { write_file("one/{name}", "new {name}") }
    by_hand(machine => {
      machine.rename("one/moved", "one/there")
      machine.remove_tree("one/d")
    })

    sync_with_faults()
    settle()
    expect stored() == "e/ e/added=new e/added edited=new edited there=2"
  })
}

test "whatever fails while changes come down, the next run finishes the job" {
  set_time_limit(120s)
  with_synced("edited=1 moved=2 d/deleted=3", () => {
    for name in ["edited", "e/added"] { Peers.put(name, "new {name}") }
    Peers.move("moved", "there")
    Peers.remove("d")

    sync_with_faults()
    settle()
    expect stored() == "e/ e/added=new e/added edited=new edited there=2"
  })
}

test "whatever fails during a conflict, each version is kept once" {
  set_time_limit(120s)
  with_synced("a=1", () => {
    write_file("one/a", "mine")
    Peers.put("a", "theirs")

    sync_with_faults()
    settle()
    expect Peers.files.size == 2 and is_stored("mine") and Peers.files["a"].bytes == "theirs".bytes
  })
}

test "after a kill, neither version of a conflict is taken for another file's rename" {
  with_synced("a=1 b=2", () => {
    (mover, editor, expected) = each(
      ("one", "two", "a (conflict 2027-03-01)=2 a=new a b=new b"),
      ("two", "one", "a (conflict 2027-03-01)=new a a=2 b=new b"),
    )
    by_hand(machine => machine.rename("{mover}/b", "{mover}/a"))
    for name in ["a", "b"] { write_file("{editor}/{name}", "new {name}") }
    _ = synced("two")

    _ = simulate(only: [:crash], () => sync_folder("one"))
    settle()
    expect stored() == expected
  })
}

test "an outage ends the run, and the next doesn't download the same files again" {
  with_synced("", () => {
    for name in ["a", "b"] { Peers.put(name, name) }
    Peers.outage_from = "GET b"
    expect sync_folder("one")
      == CommandResult { exit_code: 1, stderr: "foldersync: the store answered with status 503\n" }

    (Peers.outage_from, Peers.requests) = (none, [])
    expect synced("one") == ["download a (added)", "download b (added)"]
    expect Peers.requests == ["PROPFIND ", "GET b"]
  })
}
