// Reads requests and writes replies. README.md describes them.
import ./catalog { max_patches, Refusal, Standing, Trial }
import ./engine { Command, Query, QueryResult }
import ./offers { Offer }
import ./patch { max_name_size, Name }

// A host may have every patch in the catalog, and as many again that the server doesn't know.
const max_installed = 2 * max_patches

const max_olders = 100  // in one TRIAL

const max_ask_size = "ASK".size + max_installed * (1 + max_name_size)

// An ASKAS may name as many patches as an ASK, after its group.
pub const max_line_size = "ASKAS".size + (1 + max_installed) * (1 + max_name_size)

pub type Request = sign_in(token: Text) | query(Query) | command(Command)

// Why a request failed, unless the catalog refused it. The client gets "ERR" and the case's name.
pub type Failure =
  | bad_request  // The line isn't a request.
  | bad_name     // A patch or a group has an ill-formed name.
  | too_long     // The line has too many bytes or names.
  | bad_token    // No administrator has that token.
  | not_admin    // The connection has to sign in first.
  | try_later    // Nothing was done, because something is full or failing.
  | maybe_saved  // The change may or may not have been made.

pub fn parse(line: [u8]) -> Request fails Failure {
  has_group = line.words().first() == "ASKAS".bytes
  if not has_group and line.size > max_ask_size { fail Failure.too_long }
  text = line.utf8() else fail Failure.bad_request
  max_words = max_installed + if has_group { 2 } else { 1 }
  if text.words().count() > max_words { fail Failure.too_long }
  words = text.words().list()
  match words[..] {
    ["ASK", ..] => :query(:ask(none, parse_names(words[1..])))
    ["ASKAS", group, ..] => :query(:ask(parse_name(group), parse_names(words[2..])))
    // A token may have spaces inside it, so it's all the rest of the line.
    ["AUTH", _, ..] => :sign_in(text.trim().trim_prefix("AUTH").trim())
    ["SHOW", name] => :query(:show(parse_name(name)))
    ["TRIALS"] => :query(:trials)
    ["APPROVE", name] => :command(:approve(parse_name(name)))
    ["REVOKE", name] => :command(:revoke(parse_name(name)))
    ["REINSTATE", name] => :command(:reinstate(parse_name(name)))
    ["SUPERSEDE", newer, older] => :command(:supersede(parse_name(newer), parse_name(older)))
    ["UNSUPERSEDE", newer, older] => :command(:unsupersede(parse_name(newer), parse_name(older)))
    ["TRIAL", name, group, ..] => {
      olders = words[3..]
      if olders.size > max_olders { fail Failure.too_long }
      :command(:trial(parse_name(name), parse_name(group), olders.map(parse_name)))
    }
    ["ENDTRIAL", name] => :command(:end_trial(parse_name(name)))
    ["RELEASE", name] => :command(:release(parse_name(name)))
    ["FORGET", name] => :command(:forget(parse_name(name)))
    else => fail Failure.bad_request
  }
}

fn parse_name(word: Str) -> Name { Name.of(word) else fail Failure.bad_name }

fn parse_names(words: [Str]) -> Set<Name> {
  var names = Set<Name>()
  for word in words { names.add(parse_name(word)) }
  names
}

// The reply to a sign-in or a change that succeeded.
pub const ok = "OK\n"

pub fn format_failure(failure: Failure) -> Text { "ERR {failure.name}\n" }

pub fn format_refusal(refusal: Refusal) -> Text { "ERR {refusal.name}\n" }

pub fn format(found: QueryResult) -> Text {
  match found {
    :offers(offers) => listing(offers.map(format_offer))
    :standing(none) => format_refusal(:unknown_patch)
    :standing(some(standing)) => format_standing(standing)
    :trials(trials) => listing(trials.map(format_trial))
  }
}

fn format_offer(offer: Offer) -> Text {
  ending = if offer.is_on_trial { " trial" } else { "" }
  match offer.reason {
    :newest => "INSTALL {offer.name} newest{ending}"
    :fallback(revoked) => "INSTALL {offer.name} fallback {revoked}{ending}"
  }
}

fn format_standing(standing: Standing) -> Text {
  state = if standing.is_on_trial and standing.status is :pending {
    "trial"
  } else {
    standing.status.name
  }

  blocker = standing.blocker else return "OK {state}\n"
  "OK {state} superseded {blocker}\n"
}

fn format_trial(trial: Trial) -> Text {
  state = if trial.is_revoked { "revoked" } else { "running" }
  "TRIAL {trial.name} {state} {format_names(trial.groups)} {format_names(trial.olders)}"
}

fn format_names(names: [Name]) -> Text {
  if names.is_empty() { "-" } else { names.join(",") }
}

// The count comes first, so that a client can tell when a reply was cut short.
fn listing(lines: [Text]) -> Text {
  var text = "OK {lines.size}\n"
  for line in lines { text.add("{line}\n") }
  text
}
