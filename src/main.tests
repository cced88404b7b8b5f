// These tests run the real main on a simulated network, disk and clock.
import server/scenarios {
  checkpoint, power_loss, send_sigterm, set_disk_fault, start, wait, write_bytes,
}

with scenarios

fn with_server(scene: fn()) {
  scenarios.run(main, settings: ["--listen", "127.0.0.1:8090"], scene)
}

// Sends a request on the named connection, which stays open. Returns what comes back, without its
// last line break.
fn ask(connection: Str, request: Str) -> Text {
  write_bytes(connection, "{request}\n", 10s).bytes().utf8_lossy().trim_end()
}

// A power failure leaves commands in the log, and a clean stop leaves a snapshot.
fn restart(is_clean: Bool) {
  if is_clean { send_sigterm() } else { power_loss() }
  start([])
}

test "a transect is fixed once it's defined, even across a restart" {
  with_server(() => {
    expect ask("before", "TRANSECT a 0 0 100 0") == "OK"
    restart(each(true, false))
    expect ask("after", "TRANSECT a 0 0 0 100") == "ERR transect_fixed"
    expect ask("after", "TRANSECT a 0 0 100.000 0") == "OK"
  })
}

test "a full disk is reported, and the command has no effect" {
  with_server(() => {
    set_disk_fault(:full)
    expect ask("client", "TRANSECT a 0 0 100 0") == "ERR full"
    set_disk_fault(:ok)
    wait(1m)
    expect ask("client", "TRANSECT a 0 0 0 100") == "OK"
  })
}

test "a line that isn't a command closes the connection, and the lines after it aren't run" {
  with_server(() => {
    expect ask("client", "TRANSECT a") == "ERR syntax"
    reply = write_bytes("client", "HELLO\nTRANSECT a 0 0 100 0\n", 1s)
    expect reply.bytes() == "ERR unknown_command\n"
    expect reply.is_closed()
    expect ask("other", "TRANSECT a 0 0 0 100") == "OK"
  })
}

test "a line that's too long closes the connection" {
  with_server(() => {
    reply = write_bytes("client", "TRANSECT {"a".repeat(5_000)}\n", 1s)
    expect reply.bytes() == "ERR too_long\n"
    expect reply.is_closed()
  })
}

test "a shutdown doesn't wait for an idle client" {
  with_server(() => {
    expect ask("client", "TRANSECT a 0 0 100 0") == "OK"
    since = checkpoint()
    send_sigterm()
    expect since.exit_codes() == [0]
    expect checkpoint().at - since.at < 1000
  })
}
