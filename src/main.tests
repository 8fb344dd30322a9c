// Starting and stopping the server. The other tests that run the real main are in scenes/.
import server/scenarios { checkpoint, send_sigterm }
import ./scenes/stage { join, receive, with_server }

test "a server with no address exits with 2, and one whose port is taken exits with 1"
    with scenarios {
  with_server(() => {
    _ = join("ann")
    (arguments, exit_code) = each(("", 2), ("--listen 127.0.0.1:8090", 1))
    second = scenarios.run_command(arguments)
    expect second.exit_code == exit_code
    expect not (second.stdout + second.stderr).contains("listening on")
    expect join("bob").ends_with("Bob joins. Here now: Ann, Bob.\n")
  })
}

test "a shutdown doesn't wait for an idle player" with scenarios {
  with_server(() => {
    _ = join("ann")
    since = checkpoint()
    send_sigterm()
    expect since.exit_codes() == [0]
    expect checkpoint().at - since.at < 1000
    expect receive("ann") == "The server is shutting down.\n"
  })
}
