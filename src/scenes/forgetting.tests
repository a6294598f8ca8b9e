// Forgetting a patch.
import server/scenarios { checkpoint, kill, start }
import ../main { expect_replies, make_changes, now_and_after_restarts, send, with_server }

with scenarios

test "a forgotten patch is unknown, also after a restart, and the log says who forgot it" {
  with_server(() => {
    make_changes(["APPROVE sll-1", "APPROVE ssl-1"])
    since = checkpoint()
    make_changes(["FORGET sll-1"])
    expect since.log_lines() == [
      `admin ann asked for the change forget("sll-1")`,
      `admin ann made the change forget("sll-1")`,
    ]

    now_and_after_restarts(() => expect_replies("admin", [
      ("ASK", "OK 1\nINSTALL ssl-1 newest"),
      ("ASK sll-1", "OK 1\nINSTALL ssl-1 newest"),
      ("SHOW sll-1", "ERR unknown_patch"),
      ("REVOKE sll-1", "ERR unknown_patch"),
      ("FORGET sll-1", "ERR unknown_patch"),
    ]))
  })
}

test "a forgotten name comes back as a new patch, last in the order" {
  with_server(() => {
    make_changes(["APPROVE x", "APPROVE y", "APPROVE z"])
    if each(false, true) { make_changes(["SUPERSEDE x y", "REVOKE x"]) }
    make_changes(["FORGET x"])
    expect send("host", "ASK") == "OK 2\nINSTALL y newest\nINSTALL z newest"
    make_changes(["APPROVE x"])
    expect send("host", "ASK") == "OK 3\nINSTALL y newest\nINSTALL z newest\nINSTALL x newest"
  })
}

test "a patch that has a trial can't be forgotten, but one that a trial replaces can" {
  with_server(() => {
    make_changes(["APPROVE x", "APPROVE y", "TRIAL roll canary x y"])
    expect_replies("admin", [
      ("FORGET roll", "ERR on_trial"),
      ("FORGET x", "OK"),
      ("TRIALS", "OK 1\nTRIAL roll running canary y"),
      ("ASKAS canary", "OK 1\nINSTALL roll newest trial"),
      ("ASK", "OK 1\nINSTALL y newest"),
      ("REVOKE roll", "OK"),
      ("FORGET roll", "ERR on_trial"),
      ("ENDTRIAL roll", "OK"),
      ("FORGET roll", "OK"),
    ])
  })
}

// ## The records that are left

test "a chain whose oldest patch is forgotten doesn't fall back to it" {
  with_server(() => {
    make_changes(["APPROVE a", "APPROVE b", "APPROVE c", "SUPERSEDE b a", "SUPERSEDE c b"])
    expect_replies("admin", [
      ("FORGET a", "OK"),
      ("ASK", "OK 1\nINSTALL c newest"),
      ("SHOW b", "OK approved superseded c"),
      ("UNSUPERSEDE b a", "ERR unknown_patch"),
      ("REVOKE c", "OK"),
      ("ASK", "OK 1\nINSTALL b fallback c"),
      ("REVOKE b", "OK"),
      ("ASK", "OK 0"),
    ])
  })
}

test "forgetting the middle of a chain doesn't bring back its start" {
  with_server(() => {
    make_changes(["APPROVE a", "APPROVE b", "APPROVE c", "SUPERSEDE b a", "SUPERSEDE c b"])
    if each(false, true) { make_changes(["REVOKE b"]) }
    expect_replies("admin", [
      ("FORGET b", "OK"),
      ("ASK", "OK 1\nINSTALL c newest"),
      ("ASK c", "OK 0"),
      ("SHOW a", "OK approved superseded c"),
      ("SUPERSEDE a c", "ERR cycle"),
      ("REVOKE c", "OK"),
      ("ASK", "OK 1\nINSTALL a fallback c"),
      ("UNSUPERSEDE c a", "OK"),
      ("ASK", "OK 1\nINSTALL a newest"),
    ])
  })
}

test "forgetting the patch at which a chain forks splits the chain" {
  with_server(() => {
    make_changes(["APPROVE a", "APPROVE b", "APPROVE c", "SUPERSEDE b a", "SUPERSEDE c a"])
    expect_replies("admin", [
      ("ASK", "OK 1\nINSTALL c newest"),
      ("FORGET a", "OK"),
      ("ASK", "OK 2\nINSTALL b newest\nINSTALL c newest"),
    ])
  })
}

test "a record that was only implied is made when the patch between is forgotten" {
  with_server(() => {
    make_changes(["SUPERSEDE b a", "SUPERSEDE c b", "SUPERSEDE m a", "SUPERSEDE c m"])
    expect_replies("admin", [
      ("UNSUPERSEDE c a", "ERR no_such_record"),
      ("FORGET b", "OK"),
      ("UNSUPERSEDE c a", "OK"),
      ("SHOW m", "OK pending superseded c"),
    ])
  })
}

test "a trial goes on when its last older patch is forgotten" {
  with_server(() => {
    make_changes(["APPROVE a", "TRIAL t g a", "APPROVE z", "FORGET a"])
    expect_replies("admin", [
      ("TRIALS", "OK 1\nTRIAL t running g -"),
      ("RELEASE t", "OK"),
      ("ASK", "OK 2\nINSTALL t newest\nINSTALL z newest"),
    ])
  })
}

test "a trial takes over what a forgotten patch replaced, in its groups alone" {
  with_server(() => {
    make_changes(["APPROVE x", "APPROVE y", "APPROVE z", "SUPERSEDE b z", "SUPERSEDE b y"])
    make_changes(["SUPERSEDE b x", "TRIAL c canary b y", "REVOKE b", "FORGET b"])
    expect_replies("admin", [
      ("TRIALS", "OK 1\nTRIAL c running canary y,x,z"),
      ("ASKAS canary c", "OK 0"),
      ("ASK", "OK 3\nINSTALL x newest\nINSTALL y newest\nINSTALL z newest"),
      ("RELEASE c", "OK"),
      ("ASK", "OK 1\nINSTALL c newest"),
    ])
  })
}

// ## A patch that holds another back

test "a patch that alone holds another back can't be forgotten until that one is" {
  with_server(() => {
    make_changes(["APPROVE a", "APPROVE b", "SUPERSEDE b a"])
    expect_replies("admin", [
      ("FORGET b", "ERR holds_back"),
      ("ASK b", "OK 0"),
      ("FORGET a", "OK"),
      ("FORGET b", "OK"),
      ("ASK", "OK 0"),
    ])
  })
}

test "a patch whose replacement is only on trial can't be forgotten until the release" {
  with_server(() => {
    make_changes(["APPROVE a", "APPROVE b", "SUPERSEDE b a", "TRIAL c canary b"])
    expect_replies("admin", [
      ("FORGET b", "ERR holds_back"),
      ("FORGET c", "ERR on_trial"),
      ("RELEASE c", "OK"),
      ("FORGET b", "OK"),
      ("ASK c", "OK 0"),
      ("SHOW a", "OK approved superseded c"),
    ])
  })
}

test "a patch whose replacement is revoked can't be forgotten until another supersedes it" {
  with_server(() => {
    make_changes(["APPROVE a", "APPROVE b", "SUPERSEDE b a", "SUPERSEDE c b", "REVOKE c"])
    expect_replies("admin", [
      ("FORGET b", "ERR holds_back"),
      ("ASK b", "OK 0"),
      ("SUPERSEDE d c", "OK"),
      ("FORGET b", "OK"),
      ("SHOW a", "OK approved superseded d"),
      ("ASK", "OK 0"),
    ])
  })
}

test "a replacement can't be forgotten even if the older patch has another, or is revoked" {
  with_server(() => {
    make_changes(["APPROVE a", "SUPERSEDE b a", "SUPERSEDE c a"])
    expect_replies("admin", [
      ("FORGET b", "ERR holds_back"),
      ("REVOKE a", "OK"),
      ("FORGET b", "ERR holds_back"),
      ("UNSUPERSEDE b a", "OK"),
      ("FORGET b", "OK"),
      ("SHOW a", "OK revoked superseded c"),
    ])
  })
}

test "a mistyped replacement can be forgotten once it's revoked" {
  with_server(() => {
    make_changes(["APPROVE a", "SUPERSEDE typo a"])
    expect send("admin", "FORGET typo") == "ERR holds_back"
    make_changes(["REVOKE typo", "FORGET typo"])
    expect send("host", "ASK") == "OK 1\nINSTALL a newest"

    kill()
    start([])
    expect send("second", "ASK") == "OK 1\nINSTALL a newest"
  })
}
