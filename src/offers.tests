import ./protocol
import ./engine

// Makes the changes, and returns the lines of a host's answer, without their first word.
fn offered(changes: [Str], installed: Str = "") -> List<Text> {
  var state = Catalog.new()
  for change in changes {
    :command(command) = protocol.parse(change) else panic("not a change")
    engine.execute(edit state, command)
  }

  :query(query) = protocol.parse("ASK {installed}") else panic("not a query")
  reply = protocol.format(engine.look_up(state, query))
  reply.lines()[1..].map(line => Text(line.trim_prefix("INSTALL ")))
}

const chain: List<Str> = ["SUPERSEDE b a", "SUPERSEDE c b", "APPROVE a", "APPROVE b", "APPROVE c"]

test "a chain falls back one revocation at a time" {
  expect offered(chain) == ["c newest"]
  expect offered(chain + ["REVOKE c"]) == ["b fallback c"]
  expect offered(chain + ["REVOKE c", "REVOKE b"]) == ["a fallback b"]
  expect offered(chain + ["REVOKE c", "REVOKE b", "REVOKE a"]) == []
}

test "revoking the middle of a chain doesn't bring back its start" {
  expect offered(chain + ["REVOKE b"]) == ["c newest"]
  expect offered(chain + ["REVOKE b"], "c") == []
}

test "a host that has the newest patch is offered no older one, unless that one is revoked" {
  expect offered(chain, "a") == ["c newest"]
  expect offered(chain, "c") == []
  expect offered(chain + ["REVOKE c"], "c") == ["b fallback c"]
  expect offered(chain + ["REVOKE c"], "b c") == []
}

test "a replacement that awaits approval holds back the older patch" {
  expect offered(["APPROVE a", "SUPERSEDE b a"]) == []
  expect offered(["APPROVE a", "SUPERSEDE b a", "REVOKE b"]) == ["a fallback b"]
  expect offered(["SUPERSEDE b a", "APPROVE b", "REVOKE b"]) == []
}

test "a patch with two replacements comes back only when both are revoked" {
  fork: List<Str> = ["SUPERSEDE b a", "SUPERSEDE c a", "APPROVE a", "APPROVE c", "APPROVE b"]
  expect offered(fork) == ["c newest"]
  expect offered(fork, "c") == ["b newest"]
  expect offered(fork + ["REVOKE c"], "b") == []
  expect offered(fork + ["REVOKE b", "REVOKE c"]) == ["a fallback c"]
}

test "when a rollup is revoked, a host gets the patches that it replaced in turn" {
  rollup: List<Str> = ["APPROVE a", "APPROVE b", "SUPERSEDE c a", "SUPERSEDE c b", "REVOKE c"]
  expect offered(rollup) == ["b fallback c"]
  expect offered(rollup, "b") == ["a fallback c"]
  expect offered(rollup, "a b") == []
}
