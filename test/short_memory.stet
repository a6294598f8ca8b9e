// Starts the built server with small memory limits. It has to refuse each, or else outlast hosts
// that leave requests unfinished and hosts that hang up. It may not refuse 256M.
import exec
import io
import net
import tasks
import ./support/built { expect_answer, expect_reply, Server, sign_in }
import ./support/bulk { name }
import ./support/floods { start_server, unfinished_ask }

const patch_count = 49_000

fn fill(server: Server) {
  bulk.make_changes(server.hosts_port, bulk.names(0, patch_count).map(patch => "APPROVE {patch}"))
}

fn is_refused(folder: Text, memory: Setting) -> Bool {
  server = built.start(
    ["--listen", "127.0.0.1:0", "--data", folder],
    floods.with_memory(memory, log: :file("start.log", :truncate)),
  )
  if Exec.stream(server, :output)?.next() is not none {
    bulk.stop_cleanly(server)
    return false
  }

  if exec.wait_for_end(server) is not :exited(1) { panic("it didn't exit with 1") }
  if not io.read("start.log").contains("256M") { panic("it didn't say how much memory it needs") }
  true
}

// The hosts stay until the result is dropped.
fn arrive(port: net.Port, count: Int, opening: Str) -> List<net.Conn> {
  tasks.map_index(count, _ => {
    host = net.connect("127.0.0.1", port)
    _ = tasks.limit_waits(10s, () => Net.write(host, opening))
    host
  })
}

fn check_unfinished_requests(memory: Setting, host_count: Int) {
  server = start_server("unfinished-{Random.below(1 << 60)}", memory)
  fill(server)
  console = sign_in(server.consoles_port)
  _hosts = arrive(server.hosts_port, host_count, unfinished_ask(250_000))
  for number in 0..patch_count { expect_reply(console, "FORGET {name(number)}", "OK") }
  bulk.stop_cleanly(take server.process)
}

fn check_hosts_that_hang_up(folder: Text, memory: Setting) {
  server = start_server(folder, memory)
  console = sign_in(server.consoles_port)
  hosts = arrive(server.hosts_port, 100, "ASK\n")
  _ = tasks.sleep(3s)
  for host in hosts { Net.close(host) }
  expect_reply(console, "REVOKE {name(0)}", "OK")
  expect_reply(sign_in(server.consoles_port), "REVOKE {name(0)}", "OK")
  expect_answer(server.hosts_port, "ASK", patch_count - 1)
  bulk.stop_cleanly(take server.process)
}

fn main() {
  server = start_server("full", "256M")
  fill(server)
  bulk.stop_cleanly(take server.process)

  if not is_refused("full", "128M") { check_unfinished_requests("128M", 100) }
  if not is_refused("full", "32M") { check_hosts_that_hang_up("full", "32M") }
  check_hosts_that_hang_up("full", "256M")
  for host_count in [100, 1_000] { check_unfinished_requests("256M", host_count) }
}
