// Data that earlier builds saved, from the oldest build to the newest.
import codec
import server/scenarios
import ../main { expect_replies, make_changes, send, with_server }

with scenarios

// As `with_server`, but it starts on earlier data. One of the two files is in use at a time, and
// `encoded` is that one in base64.
fn with_saved_data(file_number: Int, encoded: Str, scenario: fn()) {
  saved = codec.from_base64(encoded) else panic("that isn't base64")
  with_server(
    settings: ["DATA_NEW_RULES=1"],
    files: [
      ("data/state_machine.{1 - file_number}", "\n{"-".repeat(62)}\n".bytes),
      ("data/state_machine.{file_number}", saved[..]),
    ],
    scenario,
  )
}

// What the server left at a clean stop before it had UNSUPERSEDE. `a`, `b` and `c` were approved,
// `a` was recorded as replacing `b` and `c` as replacing `a`, and `c` was revoked.
const snapshot_before_unsupersede: Text =
  "CgoKCgoKCgoKCgoKCgoKCgoKCgoKCgoKCgoKCgoKCgoKCgoKCgoKCgoKCgoKCgoxOTU0MjUzOTEgIzIgMTQ3Cgo1"
    + "Mjc1NjY1OTkgMCBTg6ZFv46kqGZBYQBBYgFBYwJiogIdDjDxAAIBAEMBAQGjAt8wpM1BYcB0oEFiwHSgQWPAErIK"
    + "CjIxODQyMTM0OTYgMSAK"

test "data that an earlier server saved still opens, and its records can be removed" {
  with_saved_data(1, snapshot_before_unsupersede, () => {
    expect send("host", "ASK") == "OK 1\nINSTALL a fallback c"
    make_changes(["UNSUPERSEDE a b"])
    expect send("host", "ASK") == "OK 2\nINSTALL a fallback c\nINSTALL b newest"
  })
}

// What the server left at a clean stop before it had FORGET. `a` was approved, `b` and `c` were
// pending, and `d` and `e` were on trial. All five were revoked, and then `c` was reinstated.
const snapshot_before_forget: Text =
  "CgoKCgoKCgoKCgoKCgoKCgoKCgoKCgoKCgoKCgoKCgoKCgoKCgoKCgoKCgoKCjM5Nzk4ODA4NTIgIzIgMTkxCgox"
    + "NTA1MzUwMjY1IDAgU4U9FaZFv46kqMrwZANhQ3dlYgRhQ3dlYmpBYQBBYgFBYwJBZANBZQRiogIdDjDxAAEAAkUA"
    + "AAADBKUC3zCkzUFhwBKyQWLAErJBY8B0oEFkwBKyQWXAErKhAh0OMPEAAwoKMjE4NDIxMzQ5NiAxIAo="

// What it left at a kill after the same changes, which a start has to run again.
const log_before_forget: Text =
  "CjIxODQyMTM0OTYgMSAKCjkwODQ0Nzk1NSAxNSBThT0VpkW/jqSoyvBgYGJgQGBgCgoxMjg5MzU3NzQ0IDQ5IFRi"
    + "dWlsZIAZyiZG6tDvCgozMTU2MzQ2NjQzIDQ5IEPBKvRBYQoKMTY4MjQ2NzQ1MCAxMDEgQ8LHIkFiQWEKCjI0NDA5"
    + "NDk0ODYgMTI2IEPCxyJBY0FhCgozMDI2NTA2NzQ4IDE1MSBDw6REQWRDd2ViYUFhCgoxNDU5MDIyMjg2IDE4MSBD"
    + "w6REQWVDd2ViYAoKMTQzOTI3MzgxNSAyMDkgQ8E1lkFhCgozMzI2NzM0MTM3IDIzMiBDwTWWQWIKCjQyNDcwODk1"
    + "MTYgMjU1IEPBNZZBYwoKMzY2NTE3MTk0MyAyNzggQ8Hb00FjCgozOTE0NzI1NDI4IDMwMSBDwTWWQWQKCjI2NjAx"
    + "MzAzMzIgMzI0IEPBNZZBZQo="

test "a patch that an earlier server revoked is reinstated as that server would have" {
  (file_number, encoded) = each((1, snapshot_before_forget), (0, log_before_forget))
  with_saved_data(file_number, encoded, () => {
    make_changes(["REVOKE b", "ENDTRIAL e"])
    for name in ["a", "b", "d", "e"] { make_changes(["REINSTATE {name}"]) }
    expect_replies("admin", [
      ("SHOW a", "OK approved superseded c"),
      ("SHOW b", "OK approved"),
      ("SHOW c", "OK approved"),
      ("SHOW d", "OK trial"),
      ("SHOW e", "OK approved"),
    ])

    // A new revocation goes by the new rule.
    make_changes(["REVOKE d", "ENDTRIAL d", "REINSTATE d"])
    expect send("admin", "SHOW d") == "OK pending"
  })
}

// What the server left at a kill before it had `holds_back`. `a` and `b` were approved, `b`
// replaced `a` and was forgotten, and then `c` was approved and replaced `a`.
const log_before_holds_back: Text =
  "CjIxODQyMTM0OTYgMSAKCjkwODQ0Nzk1NSAxNSBThT0VpkW/jqSoyvBgYGJgQGBgCgozNzE0NTAwOTgwIDQ5IFRi"
    + "dWlsZC0ef8NBw7vjCgozMTU2MzQ2NjQzIDQ5IEPBKvRBYQoKODY5OTgxNjIyIDEwMSBDwSr0QWIKCjM2OTE0NzU2"
    + "MzQgMTIzIEPCxyJBYkFhCgoyMTA1MTc0MzY0IDE0OCBDwUAZQWIKCjExNDM5NzM1OSAxNzEgQ8Eq9EFjCgoxNzYy"
    + "MDYxMjM0IDE5MyBDwsciQWNBYQo="

test "a patch that an earlier server forgot stays forgotten, though it would now be refused" {
  with_saved_data(0, log_before_holds_back, () => {
    expect_replies("admin", [
      ("SHOW b", "ERR unknown_patch"),
      ("ASK", "OK 1\nINSTALL c newest"),
      ("FORGET c", "ERR holds_back"),
    ])
  })
}

// What the first build that had `holds_back` left at a kill. `a` was approved, and `b` replaced it
// and was revoked, after its FORGET was refused. Then `c` was approved and forgotten.
const log_with_holds_back: Text =
  "CjIxODQyMTM0OTYgMSAKCjkwODQ0Nzk1NSAxNSBThT0VpkW/jqSoyvBgYGJgQGBgCgoyMTM0ODM0NjgxIDQ5IFRi"
    + "dWlsZK/qHUxV3H9bCgozMTU2MzQ2NjQzIDQ5IEPBKvRBYQoKMTY4MjQ2NzQ1MCAxMDEgQ8LHIkFiQWEKCjE5MjA0"
    + "NTY2OTcgMTI2IEbB35tBYgoKMjc1NzEyNDg0NSAxNDkgQ8H1n0FiCgozNzE3NTM1Njg2IDE3MiBDwSr0QWMKCjI4"
    + "MDYwODM5MDcgMTk1IEPB35tBYwo="

test "a REVOKE and a FORGET that were saved under today's rules run again by them" {
  with_saved_data(0, log_with_holds_back, () => {
    expect_replies("admin", [
      ("ASK", "OK 1\nINSTALL a fallback b"),
      ("SHOW c", "ERR unknown_patch"),
      ("REINSTATE b", "OK"),
      ("SHOW b", "OK pending"),
    ])
  })
}
