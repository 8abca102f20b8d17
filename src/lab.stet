// Runs the experiment. One function builds and fills every method's table, so that none of them can
// get different keys or more room.
import parallel
import ./classic { Classic }
import ./ending { Ending }
import ./experiment { Experiment }
import ./funnel { Funnel }
import ./hashing { Hasher }
import ./layout { Layout }
import ./slots { Insertion, Key }
import ./tally { Tally }

pub table Method | title: Str {
  linear         | "linear probing"
  double         | "double hashing"
  funnel         | "funnel hashing"
}

pub type Table = classic(Classic) | funnel(Funnel)

// A table that has been filled, and what that cost.
pub data Trial { method: Method, table: Table, tally: Tally, ending: Ending }

// Whether the method had the slots that were asked for, and counted as many insertions as there are
// keys.
spec fn Trial.is_fair(self, experiment: Experiment) -> Bool {
  @table.size() == experiment.slots
    and @tally.placed.keys + @tally.failed.keys == experiment.key_count()
}

pub fn run(experiment: Experiment) -> List<Trial> {
  claim result.size == Method.all.size, every trial in result { trial.is_fair(experiment) }

  parallel.map(Method.all, method => run_trial(method, experiment))
}

fn run_trial(method: Method, experiment: Experiment) -> Trial {
  claim result.is_fair(experiment)

  var table = Table(method, experiment), tally = Tally(), ending = Ending(experiment.key_count())
  for number in 1..experiment.key_count() + 1 {
    invariant table.size() == experiment.slots
    invariant tally.history.size == number - 1 and ending.history == tally.history
    invariant ending.last_key == experiment.key_count()

    key = Key(number)
    insertion = table.insert(key)
    tally.add(key, insertion)
    ending.add(key, insertion)
  }

  Trial { method, table, tally, ending }
}

fn Table.new(method: Method, experiment: Experiment) -> Table {
  hasher = Hasher(experiment.seed)
  match method {
    :linear => :classic(Classic(:linear, experiment.slots, hasher))
    :double => :classic(Classic(:double, experiment.slots, hasher))
    :funnel => :funnel(Funnel(Layout(experiment.slots, experiment.empty), hasher))
  }
}

spec fn Table.size(self) -> Int {
  match self {
    :classic(classic) => classic.slots.size()
    :funnel(funnel) => funnel.slots.size()
  }
}

inline fn Table.insert(edit self, key: Key) -> Insertion {
  match edit self {
    :classic(classic) => classic.insert(key)
    :funnel(funnel) => funnel.insert(key)
  }
}
