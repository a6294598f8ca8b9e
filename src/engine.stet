// Runs changes and questions against the catalog, one at a time. Each change is in a log on disk
// before anyone is told of it, or gets an answer that depends on it.
import bytes { Bytes }
import error
import server/state_machine
import ./catalog { Catalog, Refusal, Standing }
import ./offers { Offer }
import ./patch { Name }

// These are what the log holds.
pub type Command =
  | approve(Name)
  | revoke(Name)
  | reinstate(Name)
  | supersede(newer: Name, older: Name)

pub Command is Bytes

pub type Query = ask(installed: Set<Name>) | show(Name)
pub type QueryResult = offers(List<Offer>) | standing(Standing?)

pub shared port Engine = state_machine.Machine<Catalog, Command, Query, (), Refusal, QueryResult>

pub fn execute(edit catalog: Catalog, command: Command) fails Refusal {
  match command {
    :approve(name) => catalog.approve(name)
    :revoke(name) => catalog.revoke(name)
    :reinstate(name) => catalog.reinstate(name)
    :supersede(newer, older) => catalog.supersede(newer, older)
  }
}

pub fn look_up(catalog: Catalog, query: Query) -> QueryResult {
  match query {
    :ask(installed) => :offers(offers.choose(catalog, installed))
    :show(name) => :standing(catalog.standing_of(name))
  }
}

// When memory is short, only these are refused, so a bad patch can still be revoked.
table may_grow(command: Command) -> Bool {
  :approve(_) or :supersede(_, _) => true
  :revoke(_) or :reinstate(_)     => false
}

// Loads the catalog from `folder`, and takes calls for as long as `serve` runs.
pub fn run(folder: Path, serve: concurrent fn() fails error.Error) {
  config = state_machine.Config<Command> { may_grow }
  state_machine.run(Engine, folder, Catalog.new, config, execute, look_up, serve)
}
