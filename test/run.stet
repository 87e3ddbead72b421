// Checks the built server on real sockets. It runs in an empty folder, with the program's path in
// PROGRAM and a free port in PORT.
import exec
import net
import settings

const gm_token = "0123456789abcdef0123456789abcdef"

fn main() {
  program = Env.get("PROGRAM") else panic("PROGRAM isn't set")
  port = settings.port("PORT") else panic("PORT isn't set")
  command = exec.any_program(program, ["--listen", "127.0.0.1:{port}"])
  start = exec.Start {
    output: :pipe,
    error: :inherit,
    settings: [exec.EnvVar { name: "GM_TOKENS", value: "gm:0123456789abcdef0123456789abcdef" }],
  }

  :started(server) = exec.start(command, start) else panic("the server didn't start")
  if Exec.stream(server, :output)?.next() is none { panic("the server didn't start") }

  gm = net.connect("127.0.0.1", port)
  gm.add("gm {gm_token}\n".bytes)
  if not (gm.next() else []).starts_with("1 welcome gm\n") { panic("no welcome") }
  if exec.stop(server, :term, 10s) is not :exited(0) { panic("the server didn't stop cleanly") }
}
