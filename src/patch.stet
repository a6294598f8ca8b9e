// A patch's name, and what the administrators have decided about it.
import bytes { Bytes }

pub const max_name_size = 128

const name_bytes = ascii_set_where(c => c.is_letter() or c.is_digit() or "._-+:~^@".has(c))

// A name can't begin with punctuation, so a host's installer never takes one for an option.
fn is_name(text: Str) -> Bool {
  first = text.bytes.first() else return false
  (first.is_letter() or first.is_digit()) and text.bytes.all(c => name_bytes.has(c))
}

pub type Name = Text where it.size <= max_name_size and is_name(it)

pub type Status = pending | approved | revoked

pub data Patch {
  name: Name,
  status: Status,
  // It's revoked, and wasn't approved at the time. Builds from before FORGET didn't record this.
  is_revoked_unapproved: Bool = false,
}

pub Patch is Bytes

expect ["KB5034441", "openssl-1:3.0.7-27.el9_4.x86_64", "7zip", "a".repeat(128)].all(
  text => Name.of(text) is not none
)

expect ["", "-rf", "..", "a/b", "a,b", "a\nb", "é", "a".repeat(129)].all(
  text => Name.of(text) is none
)
