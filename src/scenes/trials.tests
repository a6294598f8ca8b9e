// Trying a patch on some groups of hosts, and releasing or dropping the trial.
import server/scenarios { write_bytes }
import ../main { expect_replies, make_changes, now_and_after_restarts, send, with_server }

with scenarios

fn expect_ssl_trial() {
  expect_replies("admin", [
    ("ASKAS canary", "OK 1\nINSTALL ssl-2 newest trial"),
    ("ASKAS canary ssl-2", "OK 0"),
    ("ASK", "OK 1\nINSTALL ssl-1 newest"),
    ("SHOW ssl-1", "OK approved"),
    ("SHOW ssl-2", "OK trial"),
  ])
}

test "a patch on trial is offered in its groups alone, also after a restart" {
  with_server(() => {
    make_changes(["APPROVE ssl-1", "TRIAL ssl-2 canary ssl-1"])
    expect_ssl_trial()
    expect send("host", "ASKAS web") == "OK 1\nINSTALL ssl-1 newest"

    make_changes(["TRIAL ssl-2 web"])
    now_and_after_restarts(() => {
      expect_ssl_trial()
      expect_replies("admin", [
        ("ASKAS web", "OK 1\nINSTALL ssl-2 newest trial"),
        ("TRIALS", "OK 1\nTRIAL ssl-2 running canary,web ssl-1"),
      ])
    })
  })
}

test "a host needs no sign-in to ask as one of a group" {
  with_server(() => { expect send("host", "ASKAS canary") == "OK 0" })
}

test "a trial can be widened, and a refused one leaves nothing behind" {
  with_server(() => {
    make_changes(["APPROVE a", "SUPERSEDE y x", "TRIAL b web y a y", "TRIAL x canary"])
    make_changes(["TRIAL b canary a x", "TRIAL b web"])
    expect_replies("admin", [
      ("TRIAL a web nope", "ERR already_approved"),
      ("TRIAL new web new", "ERR unknown_patch"),
      ("TRIAL b db b", "ERR cycle"),
      ("TRIAL x db a b", "ERR cycle"),
      ("SUPERSEDE a b", "ERR cycle"),
      ("SHOW new", "ERR unknown_patch"),
      ("SHOW x", "OK trial superseded y"),
      ("TRIALS", "OK 2\nTRIAL x running canary -\nTRIAL b running web,canary y,a,x"),
    ])
  })
}

test "a TRIAL may name 100 older patches, and no more" {
  with_server(() => {
    make_changes(["APPROVE a", "TRIAL b canary{" a".repeat(100)}"])
    reply = write_bytes("admin", "TRIAL c canary{" a".repeat(101)}\nAPPROVE d\n", 1s)
    expect reply.bytes().utf8_lossy() == "ERR too_long\n" and reply.is_closed()
  })
}

test "a release gives every host the patch and its records, and ends the trial" {
  with_server(() => {
    make_changes(["APPROVE ssl-1", "TRIAL ssl-2 canary ssl-1", "TRIAL ssl-2 web"])
    expect_replies("admin", [
      ("APPROVE ssl-2", "ERR on_trial"),
      ("UNSUPERSEDE ssl-2 ssl-1", "ERR no_such_record"),
      ("RELEASE ssl-2", "OK"),
      ("ASK", "OK 1\nINSTALL ssl-2 newest"),
      ("ASKAS canary", "OK 1\nINSTALL ssl-2 newest"),
      ("SHOW ssl-1", "OK approved superseded ssl-2"),
      ("TRIALS", "OK 0"),
      ("RELEASE ssl-2", "ERR no_trial"),
      ("RELEASE nope", "ERR no_trial"),
      ("TRIAL ssl-2 db", "ERR already_approved"),
    ])
  })
}

test "a revoked trial is kept, and reinstating it approves nothing for other hosts" {
  with_server(() => {
    make_changes(["APPROVE a", "TRIAL b canary a", "REVOKE b"])
    expect_replies("admin", [
      ("ASKAS canary b", "OK 1\nINSTALL a fallback b"),
      ("ASK", "OK 1\nINSTALL a newest"),
      ("TRIALS", "OK 1\nTRIAL b revoked canary a"),
      ("RELEASE b", "ERR revoked"),
      ("APPROVE b", "ERR revoked"),
      ("TRIAL b web", "ERR revoked"),
      ("REINSTATE b", "OK"),
      ("ASKAS canary", "OK 1\nINSTALL b newest trial"),
      ("ASK", "OK 1\nINSTALL a newest"),
      ("ENDTRIAL b", "OK"),
      ("ASKAS canary", "OK 1\nINSTALL a newest"),
      ("SHOW b", "OK pending"),
    ])
  })
}

test "a revoked trial's records still join chains, in its groups alone" {
  with_server(() => {
    make_changes([
      "APPROVE x",
      "APPROVE y",
      "TRIAL roll canary x y",
      "TRIAL z canary",
      "REVOKE roll",
    ])
    expect_replies("admin", [
      ("ASKAS canary", "OK 2\nINSTALL y fallback roll\nINSTALL z newest trial"),
      ("ASK", "OK 2\nINSTALL x newest\nINSTALL y newest"),
      ("TRIALS", "OK 2\nTRIAL roll revoked canary x,y\nTRIAL z running canary -"),
    ])
  })
}

test "ordinary records apply to a patch on trial, and to the hosts outside its groups" {
  with_server(() => {
    make_changes(["APPROVE a", "SUPERSEDE b a"])
    expect send("host", "ASK") == "OK 0"
    make_changes(["TRIAL b canary"])
    expect send("host", "ASK") == "OK 0"
    make_changes(["SUPERSEDE c b"])
    expect send("host", "ASKAS canary") == "OK 0"
    make_changes(["REVOKE c"])
    expect send("host", "ASKAS canary") == "OK 1\nINSTALL b fallback c trial"
  })
}

test "a group is told of its own revoked trial, though an ordinary record is a reason too" {
  with_server(() => {
    make_changes(["APPROVE a", "TRIAL b canary a", "SUPERSEDE c a", "REVOKE b", "REVOKE c"])
    expect send("host", "ASKAS canary") == "OK 1\nINSTALL a fallback b"
    expect send("host", "ASK") == "OK 1\nINSTALL a fallback c"
  })
}

test "of several revoked trials, a group is told of the one whose record was added last" {
  with_server(() => {
    make_changes(["APPROVE a", "TRIAL b g", "TRIAL c g a", "TRIAL b g a", "REVOKE b", "REVOKE c"])
    expect_replies("admin", [
      ("ASKAS g", "OK 1\nINSTALL a fallback b"),
      ("ENDTRIAL b", "OK"),
      ("ASKAS g", "OK 1\nINSTALL a fallback c"),
      ("ASK", "OK 1\nINSTALL a newest"),
    ])
  })
}

test "trials in different groups don't join chains, but no cycle may run through them" {
  with_server(() => {
    make_changes(["APPROVE a", "TRIAL b g1 a", "TRIAL c g2 b"])
    expect_replies("admin", [
      ("ASKAS g1", "OK 1\nINSTALL b newest trial"),
      ("ASKAS g2", "OK 2\nINSTALL a newest\nINSTALL c newest trial"),
      ("SUPERSEDE a c", "ERR cycle"),
      ("TRIAL b g3 c", "ERR cycle"),
      ("ASKAS g3", "OK 1\nINSTALL a newest"),
      ("TRIAL d g1 a nope", "ERR unknown_patch"),
      ("SHOW d", "ERR unknown_patch"),
      ("ENDTRIAL d", "ERR no_trial"),
      ("ENDTRIAL c", "OK"),
      ("ENDTRIAL c", "ERR no_trial"),
      ("SUPERSEDE a c", "OK"),
    ])
  })
}

test "a cycle is refused when an ordinary record leads to the trial that closes it" {
  with_server(() => {
    make_changes(["APPROVE a", "TRIAL b canary a", "SUPERSEDE c b"])
    expect send("admin", "SUPERSEDE a c") == "ERR cycle"
    make_changes(["SUPERSEDE c a"])
  })
}
