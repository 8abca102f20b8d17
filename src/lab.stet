// Runs the experiment. One function builds and fills every method's table, so that none of them can
// get different keys or more room.
import parallel
import ./classic { Classic }
import ./ending { Ending }
import ./experiment { Experiment, LastCount }
import ./funnel { Funnel }
import ./hashing { Hasher }
import ./layout { Layout }
import ./slots { Insertion, Key, Slots }
import ./tally { Tally }

part proofs/lab

pub table Method | title: Str {
  linear         | "linear probing"
  double         | "double hashing"
  funnel         | "funnel hashing"
}

pub type Table = classic(Classic) | funnel(Funnel)

// A table that has been filled, and what that cost.
pub type Trial {
  pub readonly method: Method,
  pub readonly table: Table,
  pub readonly tally: Tally,
  pub readonly ending: Ending,
}
  claim @table.method() == @method

  // The tally and the ending were given the same insertions, which are the ones that made the
  // table.
  claim @ending.history == @tally.history and @ending.key_count == @tally.history.size
  claim @table.is_result_of(@tally.history)
  claim @table.slots().key_count() == @tally.placed.keys
  claim @method is :funnel or @tally.failed.keys == 0

// Whether the method had the slots, the layout and the hash functions that were asked for, and
// counted as many insertions as there are keys.
pub spec fn Trial.is_fair(self, experiment: Experiment) -> Bool {
  @table.size() == experiment.slots
    and @table.has_layout_for(experiment)
    and @table.hasher() == Hasher(experiment.seed)
    and @tally.placed.keys + @tally.failed.keys == experiment.key_count()
}

// Whether inserting the keys 1, 2, 3 and so on by the textbook, in that order, would give these
// insertions and leave this table.
pub spec fn Table.is_result_of(self, history: [Insertion]) -> Bool {
  @slots().holds_only(history) and every key: Key {
    if key <= history.size { @slots().shows_search(@sequence(key), key, history[key - 1]) }
  }
}

// With a `last_count`, each trial's ending adds up that many of its last keys.
pub fn run(experiment: Experiment, last_count: LastCount?) -> List<Trial> {
  claim result.size == Method.all.size, every trial in result { trial.is_fair(experiment) }
  claim every index, trial in result { trial.method == Method.all[index] }
  claim every trial in result { trial.ending.last_count == last_count }

  parallel.map(Method.all, method => run_trial(method, experiment, last_count))
}

fn run_trial(method: Method, experiment: Experiment, last_count: LastCount?) -> Trial {
  claim result.is_fair(experiment) and result.method == method
  claim result.ending.last_count == last_count

  var table = Table(method, experiment), tally = Tally()
  var ending = Ending(experiment.key_count(), last_count)
  for number in 1..experiment.key_count() + 1 {
    invariant table.size() == experiment.slots and table.method() == method
    invariant table.hasher() == Hasher(experiment.seed) and table.has_layout_for(experiment)
    invariant table.slots().key_count() == tally.placed.keys

    // The table holds just what the keys so far left in it, and still shows each one's search.
    invariant table.is_result_of(tally.history)

    key = Key(number)
    spec before = table
    insertion = table.insert(key)
    proof history_grows(before, table, tally.history, key, insertion)

    // There are no more keys than slots, so a classic table is never full, and never fails.
    proof slots.full_count(table.slots())
    tally.add(key, insertion)
    ending.add(key, insertion)
  }

  Trial { method, table, tally, ending }
}

fn Table.new(method: Method, experiment: Experiment) -> Table {
  claim result.method() == method and result.size() == experiment.slots
  claim result.hasher() == Hasher(experiment.seed) and result.has_layout_for(experiment)
  claim result.is_result_of([]) and result.slots().key_count() == 0

  hasher = Hasher(experiment.seed)
  match method {
    :linear => :classic(Classic(:linear, experiment.slots, hasher))
    :double => :classic(Classic(:double, experiment.slots, hasher))
    :funnel => :funnel(Funnel(Layout(experiment.slots, experiment.empty), hasher))
  }
}

inline fn Table.insert(edit self, key: Key) -> Insertion {
  claim @has_inserted(old self, key, result)
  claim if result.slot is none and @method() is not :funnel {
    every slot in 0..@size() { @slots().is_taken(slot) }
  }

  match edit self {
    :classic(classic) => classic.insert(key)
    :funnel(funnel) => funnel.insert(key)
  }
}

// Whether the key was inserted by the textbook, and nothing else has changed since `before`.
spec fn Table.has_inserted(self, before: Table, key: Key, insertion: Insertion) -> Bool {
  before.slots().is_search(before.sequence(key), insertion)
    and @slots().has_gained(before.slots(), insertion.slot, key)
    and @method() == before.method()
    and @hasher() == before.hasher()
    and @layout() == before.layout()
    and every other: Key { @sequence(other) == before.sequence(other) }
}

spec fn Table.method(self) -> Method {
  match self {
    :classic(classic) => if classic.probing is :linear { :linear } else { :double }
    :funnel(_) => :funnel
  }
}

spec fn Table.hasher(self) -> Hasher {
  match self {
    :classic(classic) => classic.hasher
    :funnel(funnel) => funnel.hasher
  }
}

spec fn Table.layout(self) -> Layout? {
  if self is :funnel(funnel) { funnel.layout } else { none }
}

spec fn Table.has_layout_for(self, experiment: Experiment) -> Bool {
  if @layout() is some(layout) {
    layout == Layout(experiment.slots, experiment.empty)
  } else {
    true
  }
}

spec fn Table.slots(self) -> Slots {
  match self {
    :classic(classic) => classic.slots
    :funnel(funnel) => funnel.slots
  }
}

spec fn Table.size(self) -> Int { @slots().size() }

spec fn Table.sequence(self, key: Key) -> [Int] {
  match self {
    :classic(classic) => classic.sequence(key)
    :funnel(funnel) => funnel.sequence(key)
  }
}
