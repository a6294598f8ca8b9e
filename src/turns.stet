// Decides which of the hosts that are waiting the engine answers next.
//
// A host that has hung up looks just like one that has only closed its sending side, so both have
// to be answered. If hosts went in order, a long line would have every answer come too late, and
// those that asked again would keep it long. So the newest goes first, as the likeliest to be
// there.
import sorted { SortedSet }
import tasks

// One turn in this many goes to the host that has waited longest, so that none waits for ever.
const turns_per_round = 8

const turn_given = tasks.Notify.new()

// Hosts are numbered in the order in which they came.
pub type Line {
  max_turns: Size,
  holders: Set<Int> = Set(),
  waiting: SortedSet<Int> = SortedSet.new(),
  joined_count: Int = 0,
  turn_count: Int = 0,
}

pub shared port Turns = Line { join, has_turn, leave }

unique type Ticket { number: Int } cleanup Turns.leave(number)

pub fn Line.new(max_turns: Size) -> Line { Line { max_turns } }

// Waits for a turn, and holds it while `work` runs. It fails if the task is canceled first.
pub fn with_turn<R, E>(work: fn() -> R fails E) -> R fails E | NoAnswer {
  ticket = Turns.join()
  has_turn = turn_given.derive(ticket.number).wait_until(() => Turns.has_turn(ticket.number))
  if not has_turn { fail NoAnswer {} }
  work()
}

fn Line.join(edit self) -> Ticket {
  @joined_count += 1
  _ = @waiting.add(@joined_count)
  @give_free_turn()
  Ticket { number: @joined_count }
}

fn Line.has_turn(self, number: Int) -> Bool { @holders.has(number) }

fn Line.leave(edit self, number: Int) {
  _ = @waiting.remove(number)
  @holders.swap_remove(number)
  @give_free_turn()
}

fn Line.give_free_turn(edit self) {
  if @holders.size >= @max_turns { return }
  next = if @turn_count % turns_per_round == 0 { @waiting.pop_first() } else { @waiting.pop_last() }
  number = next else return
  @turn_count += 1
  @holders.add(number)
  turn_given.derive(number).wake_all()
}
