test "a client that doesn't read is cut off, and its outbox stops growing" {
  var lobby = Lobby {}, tx = Tx.for_test()
  id = lobby.connect()
  for _ in 0..2000 { lobby.tell(edit tx, id, "x".repeat(99)) }
  outbox = lobby.take_outbox(id)
  expect outbox.is_last
  expect outbox.text.ends_with("x\nYou fell too far behind.\n")
  expect outbox.text.size < max_outbox_size + 100
}

test "nothing is left once everyone has gone, even if a cleanup runs twice" {
  var lobby = Lobby {}, tx = Tx.for_test()
  ids = List.filled_by(3, _ => lobby.connect())
  for i, id in ids { lobby.run(edit tx, id, :join("den", Name("ferret{i}"))) }
  if each(false, true) { lobby.run(edit tx, ids[0], :start) }
  for id in ids + ids { lobby.disconnect(edit tx, id) }
  expect lobby.clients.is_empty() and lobby.parties.is_empty()
}
