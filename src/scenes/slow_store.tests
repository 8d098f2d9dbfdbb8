// A store that's slow to answer.
import server/scenarios { Peers, start_command, wait, write_file }
import ../fake_store { FakeStore }
import ./helpers { by_hand, contents, stored, synced, url, with_synced }

with scenarios, Peers = FakeStore {}

// How long a sync of "one" takes, if each answer takes 50 ms.
fn time_to_sync() -> Duration {
  (Peers.delay_ms, Peers.requests) = (50, [])
  start = Clock.now()
  _ = synced("one", "--max-delete 100")
  elapsed = Clock.now() - start
  expect stored() == contents("one")
  elapsed
}

test "renaming a folder of 400 files takes seconds" {
  with_synced("", () => {
    for number in 0..400 { write_file("one/photos/{number}", "{number}") }
    _ = synced("one")
    by_hand(machine => machine.rename("one/photos", "one/pictures"))
    expect time_to_sync() < 10s
  })
}

test "deleting 200 folders takes seconds" {
  with_synced("", () => {
    for number in 0..200 { write_file("one/old/{number}/a", "{number}") }
    _ = synced("one")
    by_hand(machine => machine.remove_tree("one/old"))
    expect time_to_sync() < 11s
  })
}

// What's done to each of many folders, which has the file "e/a" in it.
table Chore      | method: Str {
  add_file       | "PUT"
  add_folders    | "MKCOL"
  delete_folder  | "MOVE"
  rename_file    | "MOVE"
  rename_folder  | "MOVE"
  respell_file   | "MOVE"
  respell_folder | "MOVE"
  part_spellings | "MOVE"
  make_way       | "MOVE"
}

fn Chore.enact(self, folder: Str) {
  top = "one/{folder}"
  match self {
    :add_file => write_file("{top}/b", top)
    :add_folders => write_file("{top}/f/g/b", top)
    :delete_folder => by_hand(machine => machine.remove_tree(top))
    :rename_file => by_hand(machine => machine.rename("{top}/e/a", "{top}/b"))
    :rename_folder => by_hand(machine => machine.rename(top, "{top} renamed"))
    :respell_file => by_hand(machine => machine.rename("{top}/e/a", "{top}/e/A"))
    :respell_folder => by_hand(machine => machine.rename("{top}/e", "{top}/E"))
    :part_spellings => Peers.put("{folder}/e/A", top)
    :make_way => {
      write_file("{top}/b/c", "inside")
      Peers.put("{folder}/b", top)
    }
  }
}

test "whatever a run has many of, it calls the store side by side, but 8 times at once at most" {
  set_time_limit(120s)
  with_synced(List.filled_by(24, number => "{number}/e/a={number}").join(" "), () => {
    chore = each(Chore.all)
    for number in 0..24 { chore.enact("{number}") }
    if each(true, false) {
      elapsed = time_to_sync()
      one_at_a_time = 50ms * Peers.requests.size
      expect one_at_a_time / 8 <= elapsed <= one_at_a_time / 4
    } else {
      Peers.stall_after = (0, chore.method)
      process = start_command("one {url()} --max-delete 100")
      wait(5s)
      expect Peers.count(chore.method) == 8
      process.signal(:kill)
    }
  })
}
