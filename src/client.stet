// Sends one request to the daemon and prints its reply, for a shell script or a person.
import error
import json
import net
import sockets
import streams
import system
import unix
import ./protocol { Listed, Refused, Reply, Request }
import ./root { Root }

pub fn send(root: Root, request: Request) {
  reply = ask(connect(root), request)
  if reply.run is some(run) { Console.print(run) }
  if reply.path is some(path) { system.print_name(path) }
  if reply.pid is some(pid) { Console.print("{pid}") }
  if reply.runs is some(runs) {
    for run in runs { print_run(run) }
  }
}

pub fn connect(root: Root) -> net.Conn {
  connection = net.connect_at(root.socket()) catch e {
    fail Refused { reason: "can't reach the daemon (is `scratch serve` running?): {e}" }
  }

  if not (Sockets.peer_credentials(connection) is :known(peer) and peer.user == Process.user()) {
    fail Refused { reason: "this daemon is another user's" }
  }

  connection
}

pub fn ask(connection: net.Conn, request: Request) -> Reply {
  // A daemon that refuses may close before it has read everything, and its reply then says why.
  _ = Net.write(connection, "{json.encode(request)}\n")
  var lines = streams.LineReader.new(system.no_limit)
  if not connection.next_line(edit lines) { fail error.other("the daemon didn't reply") }
  reply = json.decode<Reply>(lines.line())
  if reply.error is some(reason) { fail Refused { reason } }
  reply
}

fn print_run(listed: Listed) {
  Console.print("{listed.run} {listed.stage.name} {listed.outcome.name} {listed.since}")
  for pid in listed.owners { Console.print("  owner {pid}") }
  for pid in listed.helpers { Console.print("  helper {pid}") }
  if listed.cleanups_left > 0 { Console.print("  cleanups {listed.cleanups_left}") }
  for path in listed.folders { system.print_name("  folder {path}") }
  for path in listed.kept { system.print_name("  kept {path}") }
}
