// A short check of the built server on real sockets. slow/full_site.py fills a whole site.
import exec
import net
import settings
import unix

const token: Literal = "ann-0123456789abcdef"

fn await_reply(client: net.Conn, expected: Str) {
  var reply = List<u8>()
  while reply.size < expected.size and expected.bytes.starts_with(reply) {
    reply.extend(client.next() else panic("the server closed a connection"))
  }

  if reply != expected { panic("a reply was wrong") }
}

fn main() {
  program = Env.get("PROGRAM") else panic("PROGRAM isn't set")
  port = settings.port("PORT") else panic("PORT isn't set")
  command = exec.any_program(program, ["--listen", "127.0.0.1:{port}"])
  tokens = exec.EnvVar { name: "TOKENS", value: "ann:{token}" }
  :started(server) = exec.start(command, exec.Start {
    output: :pipe,
    error: :inherit,
    settings: [tokens],
  }) else panic("the server didn't start")

  if Exec.stream(server, :output)?.next() is none { panic("the server didn't start") }

  var clients = List<net.Conn>()
  for _ in 0..100 { clients.push(net.connect("127.0.0.1", port)) }
  for i, client in clients {
    client.add("HELLO {token} shop\nLOAD s{i} 1 / - a\nKEY s{i} 2 Tab / - b\n".bytes)
  }

  for client in clients { await_reply(client, "OK\nOK\nOK\n") }
  clients[0].add("MAP / -\n".bytes)
  await_reply(clients[0], "OK 1 of 1\na | Tab | / - b | 100 times\n")

  // This is the longest valid request.
  page = "p".repeat(256)
  keys = List.filled_by(16, i => i.zero_pad(32)).join(",")
  controls = List.filled_by(1_000, i => i.zero_pad(256)).join(" ")
  clients[0].add("DECLARE {page} {page} {keys} {controls}\nSTATES 1\n".bytes)
  await_reply(clients[0], "OK\nOK 1 of 2\n{page} {page} | 1000 declared | 0 seen | 0 moves\n")

  // On Windows, :term is a kill.
  stopped = exec.stop(server, :term, 10s)
  if stopped is not :exited(0) and Process.system() is not :windows {
    panic("the server didn't stop cleanly")
  }
}
