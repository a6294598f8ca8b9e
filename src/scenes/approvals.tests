// Approving, revoking and reinstating patches.
import server/scenarios { kill, start }
import ../main { expect_replies, make_changes, send, sign_in, with_server }

with scenarios

test "a host is offered the approved patches that it lacks" {
  with_server(() => {
    expect send("host", "ASK") == "OK 0"
    make_changes(["APPROVE a", "APPROVE b", "APPROVE a"])
    expect send("host", "ASK") == "OK 2\nINSTALL a newest\nINSTALL b newest"
    expect send("host", "ASK a never-heard-of a\r") == "OK 1\nINSTALL b newest"
    expect send("host", "ASK b a") == "OK 0"
  })
}

test "a revoked patch isn't offered until it's reinstated" {
  with_server(() => {
    expect_replies("admin", [
      ("REVOKE a", "ERR unknown_patch"),
      ("REINSTATE a", "ERR unknown_patch"),
      ("APPROVE a", "OK"),
      ("REINSTATE a", "ERR not_revoked"),
      ("REVOKE a", "OK"),
      ("REVOKE a", "OK"),
      ("APPROVE a", "ERR revoked"),
    ])
    expect send("host", "ASK") == "OK 0"

    make_changes(["REINSTATE a"])
    expect send("host", "ASK") == "OK 1\nINSTALL a newest"
  })
}

test "reinstating gives back only what was revoked, also after a repeat and a restart" {
  is_killed = each(true, false)
  with_server(() => {
    make_changes(["APPROVE a", "SUPERSEDE b a", "REVOKE a", "REVOKE a", "REVOKE b", "REVOKE b"])
    if is_killed { kill() }
    start([])
    sign_in("second")
    expect_replies("second", [
      ("REINSTATE a", "OK"),
      ("REINSTATE b", "OK"),
      ("SHOW a", "OK approved superseded b"),
      ("SHOW b", "OK pending"),
      ("ASK", "OK 0"),
    ])
  })
}

test "it's the latest revocation that a reinstatement undoes" {
  with_server(() => {
    make_changes(["SUPERSEDE b a", "REVOKE b", "REINSTATE b"])
    make_changes(["APPROVE b", "REVOKE b", "REINSTATE b"])
    expect send("admin", "SHOW b") == "OK approved"
  })
}

test "a patch whose revoked trial was ended is reinstated as pending, and can be tried again" {
  with_server(() => {
    make_changes(["APPROVE a", "TRIAL b canary a", "REVOKE b", "ENDTRIAL b", "REINSTATE b"])
    expect_replies("admin", [
      ("SHOW b", "OK pending"),
      ("ASK", "OK 1\nINSTALL a newest"),
      ("TRIAL b canary a", "OK"),
      ("ASKAS canary", "OK 1\nINSTALL b newest trial"),
    ])
  })
}
