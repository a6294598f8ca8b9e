// Starts the built server with small memory limits. It has to refuse those under 256M. At 256M it
// has to outlast hosts that leave requests unfinished and hosts that hang up.
import exec
import io
import net
import tasks
import ./support/built { any_port, Server, Setup }
import ./support/clients { expect_answer, expect_reply, make_changes, sign_in }
import ./support/floods { arrive, unfinished_ask }
import ./support/long_names { name, names }

const patch_count = 49_000

fn fill(server: Server) {
  make_changes(server.hosts_port, names(0, patch_count).map(patch => "APPROVE {patch}"))
}

fn with_least_memory(folder: Text) -> Setup {
  Setup { consoles_port: any_port, folder, memory: "256M" }
}

fn check_refusal(folder: Text, memory: Setting) {
  process = built.launch(Setup { folder, log: :file("start.log", :truncate), memory })
  if Exec.stream(process, :output)?.next() is not none {
    panic("it started with too little memory")
  }

  if exec.wait_for_end(process) is not :exited(1) { panic("it didn't exit with 1") }
  if not io.read("start.log").contains("256M") { panic("it didn't say how much memory it needs") }
}

fn check_unfinished_requests(host_count: Int) {
  server = built.start(with_least_memory("unfinished-{host_count}"))
  fill(server)
  console = sign_in(server.consoles_port)
  _hosts = arrive(server.hosts_port, host_count, unfinished_ask(250_000))
  for number in 0..patch_count { expect_reply(console, "FORGET {name(number)}", "OK") }
  server.stop_cleanly()
}

fn check_hosts_that_hang_up(folder: Text) {
  server = built.start(with_least_memory(folder))
  console = sign_in(server.consoles_port)
  hosts = arrive(server.hosts_port, 100, "ASK\n")
  _ = tasks.sleep(3s)
  for host in hosts { Net.close(host) }
  expect_reply(console, "REVOKE {name(0)}", "OK")
  expect_reply(sign_in(server.consoles_port), "REVOKE {name(0)}", "OK")
  expect_answer(server.hosts_port, "ASK", patch_count - 1)
  server.stop_cleanly()
}

fn main() {
  server = built.start(with_least_memory("full"))
  fill(server)
  server.stop_cleanly()

  check_refusal("full", "128M")
  check_refusal("full", "32M")
  check_hosts_that_hang_up("full")
  for host_count in [100, 1_000] { check_unfinished_requests(host_count) }
}
