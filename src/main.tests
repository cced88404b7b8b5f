// A scene is a test that runs the real main on a simulated network, disk and clock. This file has
// the helpers that scenes share, and the scenes of starting, signing in and stopping. The others
// are in scenes/, in a file for each subject.
import server/scenarios { checkpoint, close, power_loss, send_sigterm, start, wait, write_bytes }

with scenarios

// cora is the coordinator, ann and bo walk the beach, and rita is a researcher.
pub const members: List<Text> = ["cora", "ann", "bo", "rita"]

pub fn token_of(member: Str) -> Text { "{member}-has-a-long-token" }

// Each member starts out signed in, on a connection with their own name.
pub fn with_server(scene: fn()) {
  tokens = members.map(member => "{member}:{token_of(member)}").join(",")
  settings = ["--listen", "127.0.0.1:8090", "TOKENS={tokens}", "COORDINATORS=cora"]
  scenarios.run(main, settings: settings.map(setting => setting[..]), () => {
    for member in members { sign_in(member) }
    scene()
  })
}

// Transects a and b are 100 m long, and both run east, so a crossing's easting is its distance.
pub fn with_transects(scene: fn()) {
  with_server(() => {
    expect ask("cora", "TRANSECT a 0 0 100 0") == "OK"
    expect ask("cora", "TRANSECT b 0 50 100 50") == "OK"
    scene()
  })
}

pub fn sign_in(member: Str) {
  expect ask(member, "AUTH {token_of(member)}") == "OK {member}"
}

pub fn reconnect() {
  for member in members {
    close(member)
    sign_in(member)
  }
}

// Sends a request on the named connection, which stays open. Returns what comes back, without its
// last line break.
pub fn ask(connection: Str, request: Str) -> Text {
  write_bytes(connection, "{request}\n", 10s).bytes().utf8_lossy().trim_end()
}

pub fn send_all(member: Str, requests: [Text]) {
  for request in requests { expect ask(member, request).starts_with("OK") }
}

// Returns what has been pushed to a connection.
pub fn pushed(connection: Str) -> Text { write_bytes(connection, "", 1s).bytes().utf8_lossy() }

// A power failure leaves commands in the log, and a clean stop leaves a snapshot.
pub fn restart(is_clean: Bool) {
  if is_clean { send_sigterm() } else { power_loss() }
  start([])
  reconnect()
}

// These are four and twelve years apart, so their rates can be checked by hand.
pub const surveys_of_a: List<Text> = [
  "CROSS first 2008-01-01 a 60 0",
  "CROSS second 2012-01-01 a 54 0",
  "CROSS third 2020-01-01 a 57 0",
]

// ## Connections

test "a client that doesn't sign in first is turned away, and its later lines aren't run" {
  with_server(() => {
    first_line = each("AUTH wrong", "AUTH", "TRANSECT a 0 0 100 0")
    reply = write_bytes("stranger", "{first_line}\nAUTH {token_of("cora")}\n", 1s)
    expect reply.bytes() == "ERR unauthorized\n"
    expect reply.is_closed()
  })
}

test "the server won't start with a bad roster" {
  scenarios.run(main, autostart: false, () => {
    since = checkpoint()
    (tokens, coordinators) =
      each(("cora:x", ""), ("cora:x", "carl"), ("cora:x", "cora,carl"), ("cora:x,a/b:y", "cora"))
    start(["--listen", "127.0.0.1:8090", "TOKENS={tokens}", "COORDINATORS={coordinators}"])
    expect since.exit_codes() == [2]
  })
}

test "a line that isn't a command closes the connection, and the lines after it aren't run" {
  with_server(() => {
    expect ask("cora", "TRANSECT a") == "ERR syntax"
    reply = write_bytes("cora", "HELLO\nTRANSECT a 0 0 100 0\n", 1s)
    expect reply.bytes() == "ERR unknown_command\n"
    expect reply.is_closed()
    reconnect()
    expect ask("cora", "TRANSECT a 0 0 0 100") == "OK"
  })
}

test "an argument that isn't UTF-8 is a syntax error, and the rest of a backlog still counts" {
  with_transects(() => {
    latin_1 = concat(["CROSS caf", [0xe9], " 2020-01-01 a 50 0\n"])
    reply = write_bytes("ann", concat([latin_1, "CROSS s 2021-01-01 a 60 0\n"]), 1s)
    expect reply.bytes() == "ERR syntax\nOK 6000\n"
  })
}

test "a line that's too long closes the connection" {
  with_server(() => {
    reply = write_bytes("cora", "TRANSECT {"a".repeat(5_000)}\n", 1s)
    expect reply.bytes() == "ERR too_long\n"
    expect reply.is_closed()
  })
}

test "a line may have 4,096 bytes, and may end in CR LF" {
  with_server(() => {
    expect ask("rita", "RATES\r") == "OK 0"
    expect ask("rita", "RATES".pad_end(4_096)) == "OK 0"
    expect ask("rita", "RATES".pad_end(4_097)) == "ERR too_long"
  })
}

test "a client has 30 seconds to begin signing in" {
  with_server(() => {
    expect not write_bytes("stranger", "", 29s).is_closed()
    expect write_bytes("stranger", "", 2s).is_closed()
  })
}

test "a member is disconnected after 30 minutes of silence" {
  with_server(() => {
    wait(29m)
    expect ask("ann", "RATES") == "OK 0"
    wait(2m)
    expect write_bytes("bo", "", 1s).is_closed()
    expect ask("ann", "RATES") == "OK 0"
  })
}

test "a line has a minute to arrive once it has begun" {
  with_server(() => {
    expect not write_bytes("ann", "RAT", 55s).is_closed()
    expect ask("ann", "ES") == "OK 0"
    expect write_bytes("ann", "RAT", 65s).is_closed()
  })
}

test "a shutdown doesn't wait for an idle client or a watcher" {
  with_server(() => {
    expect ask("rita", "WATCH") == "OK 0"
    since = checkpoint()
    send_sigterm()
    expect since.exit_codes() == [0]
    expect checkpoint().at - since.at < 1000
  })
}
