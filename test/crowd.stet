// Crowds the built server's first address with hosts, and revokes a patch on its second.
import exec
import net
import tasks
import ./support/built { any_port, Setup }
import ./support/clients { expect_reply, request, sign_in }
import ./support/floods { arrive }

const console_count = 16

fn new_setup(descriptors: Int) -> Setup {
  Setup { consoles_port: any_port, folder: "data-{Random.below(1 << 60)}", descriptors }
}

// Hosts ask and stay, until one is turned away.
fn take_every_place(port: net.Port) -> List<net.Conn> {
  var hosts = List<net.Conn>()
  loop {
    host = net.connect("127.0.0.1", port)
    if request(host, "ASK a") == "ERR try_later" { return hosts }
    hosts.push(host)
  }
}

fn sign_in_consoles(port: net.Port) -> List<net.Conn> {
  var consoles = List<net.Conn>()
  for _ in 0..console_count { consoles.push(sign_in(port)) }
  consoles
}

fn check_hosts_that_stay(descriptors: Int) {
  server = built.start(new_setup(descriptors))
  expect_reply(sign_in(server.hosts_port), "APPROVE a", "OK")
  hosts = take_every_place(server.hosts_port)
  consoles = sign_in_consoles(server.consoles_port)
  expect_reply(consoles[0], "REVOKE a", "OK")
  expect_reply(hosts[0], "ASK", "OK 0")
}

// What a client sends before it falls silent. Between them, they reach each state of a connection.
const openings: List<Text> = [
  "",
  "ASK\n",
  "ASK a",
  "AUTH wrong\n",
  "AUTH {built.token}\n",
  "HELLO\n",
  "REVOKE a\n",
]

// More clients have come than the server has descriptors, and as many again come with the consoles.
fn check_flood(descriptors: Int, opening: Str) {
  server = built.start(new_setup(descriptors))
  expect_reply(sign_in(server.consoles_port), "APPROVE a", "OK")
  _early = arrive(server.hosts_port, descriptors + 1, opening, at_once: 1)
  _ = tasks.all(
    () => arrive(server.hosts_port, descriptors + 1, opening, at_once: 1),
    () => {
      consoles = sign_in_consoles(server.consoles_port)
      for console in consoles { expect_reply(console, "REVOKE a", "OK") }
      expect_reply(consoles[0], "ASK", "OK 0")
    },
  )
}

fn check_address_in_use() {
  server = built.start(new_setup(1_024))
  used = server.hosts_port
  for (hosts_port, consoles_port) in [(any_port, used), (used, any_port)] {
    rival = built.launch(Setup { hosts_port, consoles_port })
    if exec.wait_for_end(rival) is not :exited(1) { panic("it didn't exit with 1") }
  }
}

fn main() {
  check_address_in_use()
  for descriptors in [128, 1_024] { check_hosts_that_stay(descriptors) }
  for descriptors in [128, 384] {
    for opening in openings { check_flood(descriptors, opening) }
  }
}
