test "a client that doesn't read is cut off, and its outbox stops growing" {
  var lobby = Lobby {}, tx = Tx.for_test()
  id = lobby.connect()
  for _ in 0..2000 { lobby.tell(edit tx, id, "x".repeat(99)) }
  outbox = lobby.take_outbox(id)
  expect outbox.is_last
  expect outbox.text.ends_with("x\nYou fell too far behind.\n")
  expect outbox.text.size < max_outbox_size + 100
}

test "nothing is left once everyone has gone, even if a cleanup runs twice" {
  var lobby = Lobby {}, tx = Tx.for_test()
  ids = List.filled_by(3, _ => lobby.connect())
  for i, id in ids { lobby.run(edit tx, id, :join("den", Name("ferret{i}"))) }
  if each(false, true) { lobby.run(edit tx, ids[0], :start) }
  for id in ids + ids { lobby.disconnect(edit tx, id) }
  expect lobby.clients.is_empty() and lobby.parties.is_empty()
}

test "a connection that lost its seat can't move that ferret, or make it drop out" {
  var lobby = Lobby {}, tx = Tx.for_test()
  ids = List.filled_by(3, _ => lobby.connect())
  for i, id in ids { lobby.run(edit tx, id, :join("den", Name("ferret{i}"))) }
  lobby.run(edit tx, ids[0], :start)
  openings = ids.map(id => lobby.take_outbox(id).text)
  first = openings.find_where(text => text.contains("your turn")) else panic("someone goes first")
  key = (openings[first].cut_text("rejoin den ").1 else panic("no key")).cut('\n').0

  newcomer = lobby.connect()
  lobby.run(edit tx, newcomer, :rejoin("den", key))
  expect lobby.run(edit tx, ids[first], each(Command.play(:wait), :show(:look))) fails Refused {
    ..,
  }

  lobby.disconnect(edit tx, ids[first])
  expect lobby.take_outbox(newcomer).text.ends_with("your turn, with 3 actions left.\n")
  expect lobby.run(edit tx, newcomer, :play(:wait)) succeeds
}

test "a turn that was found overdue is let be if its party has since left" with Shared = new() {
  skip_overdue_turn("den", Clock.monotonic())
  expect shared_state.read(Shared, state => state.parties.is_empty())
}
