// What the user, another computer or another run changes while a run is going.
import tasks
import server/scenarios { CommandResult, Peers, checkpoint, read_file, write_file }
import ../fake_store { FakeStore }
import ../tree
import ./helpers {
  at_each_moment, by_hand, contents, entries_in, is_stored, set_file, settle, stored, sync_folder,
  synced, with_synced,
}

with scenarios, Peers = FakeStore {}

test "what another computer writes during a run is never overwritten or deleted" {
  with_synced("edited=1 deleted=2 moved=3 d/old=4", () => {
    for name in ["edited", "added"] { write_file("one/{name}", "my {name}") }
    by_hand(machine => {
      machine.remove("one/deleted")
      machine.rename("one/moved", "one/there")
      machine.remove_tree("one/d")
    })

    (before, path) = each(
      ("PUT edited", "edited"),
      ("PUT added", "added"),
      ("DELETE deleted", "deleted"),
      ("MOVE moved", "moved"),
      ("MOVE moved", "there"),
      ("DELETE d/old", "d/new"),
      ("MOVE d", "d/new"),
    )
    Peers.intrusion = (before, path, "theirs")
    expect sync_folder("one").exit_code == 1
    expect Peers.files[path].bytes == "theirs".bytes

    settle()
    expect ["theirs", "my edited", "my added"].all(is_stored)
  })
}

test "a folder keeps its name if another computer takes its new spelling during the run" {
  with_synced("d/a=1", () => {
    by_hand(machine => machine.rename("one/d", "one/D"))
    Peers.intrusion = ("MOVE d", "D/new", "2")
    expect sync_folder("one").exit_code == 1
    expect stored() == "D/ D/new=2 d/ d/a=1"
  })
}

test "whichever move the store turns down, a name has its old spelling or its new one" {
  before = each("a=1", "a/b=1")
  with_synced(before, () => {
    by_hand(machine => machine.rename("one/a", "one/A"))
    Peers.ignores_case = each(true, false)
    Peers.refused_moves[each(1..=3)] = each(403, 412, 423, 507)
    is_done = sync_folder("one").exit_code == 0
    expect stored() == contents(if is_done { "one" } else { "two" })
  })
}

test "whenever the user saves a file under the new spelling, no temporary name is left" {
  set_time_limit(120s)
  with_synced("a=1", () => {
    Peers.move("a", "A")
    _ = at_each_moment(220, "", () => write_file("one/A", "mine"))
    expect entries_in("one").all((path, _) => path is "a" | "A" | "A (conflict 2027-03-01)")
  })
}

test "a file that the user saves at any moment of a run survives, and any copy of it is reported" {
  set_time_limit(120s)
  with_synced("a=1", () => {
    if each(true, false) { Peers.put("a", "theirs") } else { Peers.remove("a") }
    since = checkpoint()
    (_, save) = at_each_moment(220, "--max-delete 100", () => write_file("one/a", "mine"))
    settle()
    expect save is none or is_stored("mine")

    told = since.output().lines().filter(line => line.starts_with("conflict"))
    copies = Peers.files.keys().filter(path => path != "a")
    expect told.size == copies.size and copies.all(path => told[0].contains(path))
  })
}

test "two computers that sync at the same time lose nothing" {
  set_time_limit(120s)
  with_synced("a=1 d/b=2", () => {
    write_file("one/a", "first")
    write_file("one/d/c", "added")
    write_file("two/a", "second")
    by_hand(machine => machine.remove_tree("two/d"))

    _ = simulate(only: [], () => tasks.map(["one", "two"], folder => sync_folder(folder)))
    settle()
    expect ["first", "second", "added"].all(is_stored)
  })
}

test "a second run on the same folder is turned away" {
  with_synced("", () => {
    write_file("one/a", "1")
    outcomes = tasks.map_index(2, _ => sync_folder("one"))
    expect outcomes.any(outcome => outcome.exit_code == 0) and stored() == "a=1"
    expect outcomes.has(CommandResult {
      exit_code: 2,
      stderr: "foldersync: another run is syncing this folder\n",
    })
  })
}

// ## Copies of saves during a run

test "a recovered version has the computer's name, and avoids any name that either side uses" {
  with_synced("", () => {
    write_file("one/.foldersync/held/0-0", "saved")
    first = "Recovered (conflict 2027-03-01 from LAPTOP)"
    in_use = each("nowhere", "here", "in the store", "in the plan")
    match in_use {
      "here" => write_file("one/{first}", "other")
      "in the store" => Peers.put(first, "other")
      "in the plan" => for side in tree.Side.all { set_file(side, "Recovered", side.name) }
      else => {}
    }

    copy_name =
      "recovered (conflict 2027-03-01 from laptop{if in_use == "nowhere" { "" } else { " 2" }})"
    outcome = sync_folder("one", "--computer laptop")
    expect outcome.stdout.lines()[0]
      == "conflict  {copy_name} (a version that was saved during a run)"
    expect outcome.stderr == "foldersync: not everything is in sync yet, so run it again\n"
    expect synced("one") == ["upload {copy_name} (added)"]
      and read_file("one/{copy_name}") == "saved"
  })
}

test "the copy of a save at any moment has the computer's name, a free number, and my version" {
  set_time_limit(120s)
  with_synced("d/a=1", () => {
    Peers.put("d/a", "theirs")
    set_file(each(tree.Side.all), "d/a (conflict 2027-03-01 from LAPTOP)", "other")
    (_, save) = at_each_moment(260, "--computer laptop", () => write_file("one/d/a", "mine"))
    _ = synced("one", "--computer laptop")

    copy_of_mine = "d/a (conflict 2027-03-01 from laptop 2)=mine"
    rest = match (save is not none, is_stored("theirs")) {
      (false, _) => "d/a=theirs"
      (true, false) => "d/a=mine"
      (true, true) => "{copy_of_mine} d/a=theirs"
    }

    expect stored() == "d/ d/a (conflict 2027-03-01 from LAPTOP)=other {rest}"
  })
}
