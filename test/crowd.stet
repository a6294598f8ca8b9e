// Crowds the built server's first address with hosts, and revokes a patch on its second.
import exec
import net
import ./support/built { expect_reply, ready_port, request, sign_in }

const console_count = 16

type Server { process: exec.Child, hosts_port: net.Port, consoles_port: net.Port }

fn start_server(descriptors: Int) -> Server {
  files = exec.ResourceLimit { resource: :files, soft: descriptors, hard: descriptors }
  process = built.start(
    ["--listen", "127.0.0.1:0", "--admin-listen", "127.0.0.1:0", "--data", "data-{descriptors}"],
    exec.Start { limits: [files] },
  )
  var output = built.read_stream(process, :output)
  hosts_port = ready_port(edit output, "listening on")
  consoles_port = ready_port(edit output, "listening for consoles on")
  Server { process, hosts_port, consoles_port }
}

// Hosts ask and stay, until one is turned away.
fn take_every_place(port: net.Port) -> List<net.Conn> {
  var hosts = List<net.Conn>()
  loop {
    host = net.connect("127.0.0.1", port)
    if request(host, "ASK a") == "ERR try_later" { return hosts }
    hosts.push(host)
  }
}

fn sign_in_consoles(port: net.Port) -> List<net.Conn> {
  var consoles = List<net.Conn>()
  for _ in 0..console_count { consoles.push(sign_in(port)) }
  consoles
}

fn check_hosts_that_stay(descriptors: Int) {
  server = start_server(descriptors)
  expect_reply(sign_in(server.hosts_port), "APPROVE a", "OK")
  hosts = take_every_place(server.hosts_port)
  consoles = sign_in_consoles(server.consoles_port)
  expect_reply(consoles[0], "REVOKE a", "OK")
  expect_reply(hosts[0], "ASK", "OK 0")
}

fn main() { check_hosts_that_stay(1_024) }
