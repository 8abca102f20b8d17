// Runs the experiment. One function builds and fills every method's table, so that none of them can
// get different keys or more room.
import parallel
import ./classic { Classic }
import ./ending { Ending }
import ./experiment { Experiment }
import ./funnel { Funnel }
import ./hashing { Hasher }
import ./layout { Layout }
import ./slots { Insertion, Key }
import ./tally { Tally }

pub table Method | title: Str {
  linear         | "linear probing"
  double         | "double hashing"
  funnel         | "funnel hashing"
}

pub type Table = classic(Classic) | funnel(Funnel)

// A table that has been filled, and what that cost.
pub data Trial { method: Method, table: Table, tally: Tally, ending: Ending }

pub fn run(experiment: Experiment) -> List<Trial> {
  parallel.map(Method.all, method => run_trial(method, experiment))
}

fn run_trial(method: Method, experiment: Experiment) -> Trial {
  var table = Table(method, experiment), tally = Tally(), ending = Ending(experiment.key_count())
  for number in 1..=experiment.key_count() {
    key = Key(number)
    insertion = table.insert(key)
    tally.add(key, insertion)
    ending.add(key, insertion)
  }

  Trial { method, table, tally, ending }
}

fn Table.new(method: Method, experiment: Experiment) -> Table {
  hasher = Hasher(experiment.seed)
  match method {
    :linear => :classic(Classic(:linear, experiment.slots, hasher))
    :double => :classic(Classic(:double, experiment.slots, hasher))
    :funnel => :funnel(Funnel(Layout(experiment.slots, experiment.empty), hasher))
  }
}

inline fn Table.insert(edit self, key: Key) -> Insertion {
  match edit self {
    :classic(classic) => classic.insert(key)
    :funnel(funnel) => funnel.insert(key)
  }
}
