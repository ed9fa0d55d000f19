// Starting and stopping the server. The rest of what a player would notice is tested in scenes/.
import server/scenarios { checkpoint, send_sigterm }
import ./scenes/helpers { gather, receive, with_server }

test "a turn clock that's out of range is a bad option" with scenarios {
  seconds = each(0, 601)
  scenarios.run(main, autostart: false, () => {
    expect scenarios.run_command("--listen 127.0.0.1:8090 --turn-seconds {seconds}").exit_code == 2
  })
}

test "a second server on the same port exits with 1" with scenarios {
  with_server(() => {
    expect scenarios.run_command("--listen 127.0.0.1:8090").exit_code == 1
  })
}

test "a shutdown says goodbye, and doesn't wait for an idle player" with scenarios {
  with_server(() => {
    gather(["ann"])
    since = checkpoint()
    send_sigterm()
    expect since.exit_codes() == [0]
    expect checkpoint().at - since.at < 1000
    expect receive("ann") == "Goodbye: the server is shutting down.\n"
  })
}
