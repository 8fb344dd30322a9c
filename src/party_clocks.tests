import tasks
import ./helpers { ann, bob, cy }

const ann_is_cut_off = "Ann has been cut off, and has two minutes to come back.\n"
const ann_drops_out = "Ann has dropped out, and that ferret dozes where it is.\n"

test "a player who moves just as time runs out doesn't cost the next one a turn" {
  var party = sofa_party()
  _ = tasks.sleep(2m)
  found_overdue_at = Clock.monotonic()
  expect party.is_overdue(found_overdue_at)
  _ = party.enter(ann, "wait")
  party.enforce_time_limits(found_overdue_at)
  expect party.take_messages().is_empty()
  expect party.running_game().turn == Turn { round: 1, seat: bob }
}

test "a turn and a wait that run out by the same check cost just one turn" {
  var party = sofa_party()
  (delay, timeout) = each((0s, ""), (300ms, "Ann ran out of time.\n"))
  _ = tasks.sleep(delay)
  party.cut_off(ClientId(ann), Clock.monotonic())
  _ = tasks.sleep(2m)
  for _ in 0..2 { party.enforce_time_limits(Clock.monotonic()) }
  expect party.heard()[cy] == "{ann_is_cut_off}{timeout}{ann_drops_out}Round 1: Bob's turn.\n"
}

test "a wait lasts two whole minutes" {
  var party = sofa_party()
  now = Clock.monotonic()
  party.cut_off(ClientId(ann), now)
  party.enforce_time_limits(now + 2m - 1ms)
  expect party.heard()[cy] == ann_is_cut_off
}

test "a player who is being waited for when the game ends loses the seat" {
  var party = sofa_party(last_round: 1)
  key = party.players[ann].key else panic("a person has a key")
  _ = party.enter(ann, "wait")
  party.cut_off(ClientId(ann), Clock.monotonic())
  _ = party.enter(bob, "wait")
  expect party.enter(cy, "wait")[cy].ends_with("Here now: Bob, Cy.\n")
  expect party.seat_for_key(key) is none
  expect not party.is_overdue(Clock.monotonic() + 1h)
}
