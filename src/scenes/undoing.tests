// Undoing any changes after a run that was cut off at any moment.
import sim
import server/scenarios { Peers, remove_file }
import ../fake_store { FakeStore }
import ./helpers { Computer, killed_sync, settle, stored, sync_folder, synced, with_synced }
import ./mistakes { Kind, Mistake, Slips }

with scenarios, Peers = FakeStore {}

// A rename whose new name couldn't be read is only passed on as a deletion, which doesn't count.
fn Mistake.is_told_by(self, line: Str) -> Bool {
  line.words().get(1) == @file and (@kind is :renamed) == line.starts_with("move")
}

fn listing(states: [(Text, Text)]) -> Text {
  states.map(((path, text)) => "{path}={text}").sorted().join(" ")
}

// Makes the mistakes, and has `cut_off` run a sync of "one" and return what it reported. Then each
// is undone, on the computer that made it or else on the other, and `meanwhile` runs. What was
// undone has to be as it was at first, on both computers, and the rest has to be carried through.
fn check_undoing(mistakes: [Mistake], at_origin: Bool, cut_off: fn() -> Text, meanwhile: fn()) {
  with_synced(listing(mistakes.filter_map(mistake => mistake.state(false))) + " spare=0", () => {
    for mistake in mistakes { mistake.enact(mistake.origin, true) }
    _ = synced("two", "--max-delete 100")
    reported = cut_off().lines().filter(line => not line.ends_with("(only to compare)"))
    _ = synced("two", "--max-delete 100")

    // The other computer can only undo a change that it's known to have.
    undone = mistakes.filter(mistake => at_origin or reported.any(line => mistake.is_told_by(line)))

    for mistake in undone {
      mistake.enact(if at_origin == (mistake.origin is :one) { :one } else { :two }, false)
    }

    _ = synced("two", "--max-delete 100")
    remove_file("one/spare")  // So the next run has something to delete.
    meanwhile()
    settle()
    expect stored()
      == listing(mistakes.filter_map(mistake => mistake.state(not undone.has(mistake))))
  })
}

fn check_undoing_after_faults(origin: Computer) {
  mistakes = Kind.all.map(kind => Mistake { file: kind.name, kind, origin })
  at_origin = each(true, false)

  // A power cut leaves even a reported change under way, and undoing such a change on the side that
  // it went to is the limit that README.md gives.
  except: List<sim.FaultKind> = if at_origin { [] } else { [:power_loss] }
  check_undoing(
    mistakes,
    at_origin,
    cut_off: () => simulate(except: except, () => sync_folder("one", "--max-delete 100")).stdout,
    meanwhile: () => {},
  )
}

test "whatever fails while changes go up, they can be undone" {
  set_time_limit(240s)
  check_undoing_after_faults(:one)
}

test "whatever fails while changes come down, they can be undone" {
  set_time_limit(240s)
  check_undoing_after_faults(:two)
}

type Setback = killed | offline | stopped
type Setbacks = List<Setback> where it.size <= 3

test "any changes can be undone after a kill, however the next runs end" (
  slips: Slips,
  at_origin: Bool,
  setbacks: Setbacks,
  gives_etag_for_put: Bool,
) {
  set_time_limit(120s)
  Peers.gives_etag_for_put = gives_etag_for_put
  mistakes = List.filled_by(slips.size, number => {
    Mistake { file: "file{number}", kind: slips[number].0, origin: slips[number].1 }
  })

  operations = 100 + 60 * slips.size
  check_undoing(
    mistakes,
    at_origin,
    () => killed_sync(:one, operations),
    () => for setback in setbacks {
      match setback {
        :killed => _ = killed_sync(:one, operations)
        :offline => {
          Peers.outage_from = "PROPFIND "
          expect sync_folder("one").exit_code == 1
          Peers.recover()
        }
        :stopped => {
          deletes_spare = Peers.files.has("spare")
          outcome = sync_folder("one", "--max-delete 0")
          if deletes_spare { expect outcome.exit_code == 3 }
        }
      }
    },
  )
}
