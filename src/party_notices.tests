import tasks
import ./helpers { ann, bob, cy }

test "a party hears of 30 comings and goings a minute, and no rejoin is refused past that" {
  var party = sofa_party()
  _ = tasks.sleep(2m)
  for _ in 0..40 { _ = party.rejoin(ClientId(cy), cy) }
  heard = party.heard()
  expect heard[ann] == "Cy is back.\n".repeat(30)
  expect heard[cy].count("Cy is back.") == 40 and heard[cy].count("@ you") == 40

  _ = tasks.sleep(61s)
  party.leave(ClientId(cy))
  expect party.heard()[ann].starts_with("Cy has dropped out")
}

test "both notices of a wait count toward the 30 a minute, and past that it still takes effect" {
  var party = sofa_party()
  _ = party.enter(ann, "wait")
  party.cut_off(ClientId(ann), Clock.monotonic())
  _ = tasks.sleep(100s)
  _ = party.enter(bob, "wait")
  for _ in 0..20 {
    _ = party.rejoin(ClientId(cy), cy)
    party.cut_off(ClientId(cy), Clock.monotonic())
  }

  _ = tasks.sleep(20s)
  party.enforce_time_limits(Clock.monotonic())
  expect party.heard()[bob]
    == "Cy is back.\nCy has been cut off, and has two minutes to come back.\n".repeat(15)
  _ = party.rejoin(ClientId(cy), cy)
  expect party.enter(cy, "wait")[cy].ends_with("Round 2: Bob's turn.\n")
}
