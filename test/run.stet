// A check of the built server, for what a simulation can't show: real sockets and a real disk.
// It's run in an empty folder, with the program's path in PROGRAM and a free port in PORT.
import exec
import net
import settings

fn main() {
  program = Env.get("PROGRAM") else panic("PROGRAM isn't set")
  port = settings.port("PORT") else panic("PORT isn't set")
  command = exec.any_program(program, ["--listen", "127.0.0.1:{port}"])
  start = exec.Start {
    output: :pipe,
    error: :inherit,
    settings: [
      exec.EnvVar { name: "TOKENS", value: "cora:cora-secret-token-1" },
      exec.EnvVar { name: "COORDINATORS", value: "cora" },
    ],
  }

  :started(server) = exec.start(command, start) else panic("the server didn't start")
  if Exec.stream(server, :output)?.next() is none { panic("the server didn't start") }

  client = net.connect("127.0.0.1", port)
  client.add("AUTH cora-secret-token-1\n".bytes)
  if (client.next() else []).utf8_lossy() != "OK cora\n" { panic("cora couldn't sign in") }
  client.add("TRANSECT a 0 0 100 0\n".bytes)
  if (client.next() else []).utf8_lossy() != "OK\n" { panic("the transect wasn't defined") }

  if exec.stop(server, :term, 10s) is not :exited(0) { panic("the server didn't stop cleanly") }
}
