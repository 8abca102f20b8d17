// Finds a key's route by looking it up in the finished table, one slot at a time. Keys never move
// and are never removed, so the lookup passes the same slots that the insertion did.
import ./classic { Classic }
import ./funnel { Bucket, Funnel }
import ./lab { Trial }
import ./slots { Insertion, Key, Slots }
import ./textbook

const probes_to_keep = 5

// Probes are numbered from 1.
pub data Probe { number: Size, slot: Size, holder: Key }

// A route through a classic table, which can be too long to keep whole.
pub data Walk { step: Size, first_probes: List<Probe>, last_probe: Probe }

// The part of a funnel key's route that's in one area, given by its position in `Layout.areas`. The
// overflow areas have no one `bucket`. If `is_found`, the key is in the last of `slots`.
pub data Visit { area: Size, bucket: Size?, slots: List<Size>, is_found: Bool }

// The route that's found for any of a trial's keys is the one that its insertion took.
pub proof fn route_is_the_one_taken(trial: Trial, key: Key) {
  require key <= trial.tally.history.size

  spec insertion = trial.tally.history[key - 1]
  claim match trial.table {
    :classic(table) => if walk(table, key) returns route { route.retraces(table, key, insertion) }
    :funnel(table) => if descent(table, key) returns visits {
      is_descent_of(visits, table, key, insertion)
    }
  }
}

// Whether it ends where the insertion did, and starts with the earlier keys that the key passed.
spec fn Walk.retraces(self, table: Classic, key: Key, insertion: Insertion) -> Bool {
  @step == table.textbook_step(key)
    and @last_probe.number == insertion.probes
    and @last_probe.slot == insertion.slot
    and @first_probes.size == min(insertion.passed(), probes_to_keep)
    and every index, probe in @first_probes {
      probe.is_look(table, key, index) and probe.holder < key
    }
}

spec fn Probe.is_look(self, table: Classic, key: Key, index: Int) -> Bool {
  @number == index + 1
    and @slot == table.sequence(key).get(index)
    and @holder == table.slots.content(@slot)
}

// Whether the visits have exactly the slots that the insertion looked at, and end as it did.
spec fn is_descent_of(visits: [Visit], table: Funnel, key: Key, insertion: Insertion) -> Bool {
  looks = slots_of(visits)
  looks.size == insertion.probes
    and looks.is_prefix_of(table.sequence(key))
    and (insertion.slot is none or insertion.slot == looks.last())
    and every index, visit in visits {
      visit.is_in_its_area(table, key)
        and visit.is_found == (index == visits.size - 1 and insertion.slot is not none)
    }
}

spec fn slots_of(visits: [Visit]) -> [Int] { visits.flat_map(visit => visit.slots) }

// Whether it names the right area and bucket, and has all the key's slots there unless it's cut
// short by finding the key.
spec fn Visit.is_in_its_area(self, table: Funnel, key: Key) -> Bool {
  offered = textbook.slots_in(table.layout, table.hasher, key, @area)
  @bucket == textbook.bucket_in(table.layout, table.hasher, key, @area)
    and @slots.size > 0
    and @slots.is_prefix_of(offered)
    and (@is_found or @slots.size == offered.size)
}

// The key has to be in the table.
pub fn walk(table: Classic, key: Key) -> Walk {
  claim every insertion: Insertion {
    if table.slots.shows_search(table.sequence(key), key, insertion) {
      result.retraces(table, key, insertion)
    }
  }

  (step, size) = (table.step(key), table.slots.size())
  var first_probes = List<Probe>(), slot = table.home(key)
  for number in 1..=size {
    invariant slot == table.sequence(key)[number - 1]
    invariant every passed in 0..number - 1 {
      table.slots.content(table.sequence(key)[passed]) != key
    }

    invariant first_probes.size == min(number - 1, probes_to_keep)
    invariant every index, probe in first_probes { probe.is_look(table, key, index) }

    probe = Probe { number, slot, holder: holder_of(table.slots, slot) }
    if probe.holder == key { return Walk { step, first_probes, last_probe: probe } }
    if number <= probes_to_keep { first_probes.push(probe) }
    slot = (slot + step) % size
  }

  panic("a classic table places every key that it has room for")
}

// The key has to have been offered to the table. If it failed, no visit finds it.
pub fn descent(table: Funnel, key: Key) -> List<Visit> {
  claim every insertion: Insertion {
    if table.slots.shows_search(table.sequence(key), key, insertion) {
      is_descent_of(result, table, key, insertion)
    }
  }

  var visits = List<Visit>()
  for area, (bucket, slots) in candidates(table, key) {
    invariant slots_of(visits) == textbook.slots_above(table.layout, table.hasher, key, area)
    invariant every slot in slots_of(visits) { table.slots.content(slot) != key }
    invariant every visit in visits { visit.is_in_its_area(table, key) and not visit.is_found }

    proof textbook.areas_come_in_order(
      table.layout,
      table.hasher,
      key,
      area + 1,
      table.layout.levels.size + 2,
    )
    if slots.find_where(slot => holder_of(table.slots, slot) == key) is some(position) {
      visits.push(Visit { area, bucket, slots: slots[..position + 1], is_found: true })
      break
    }

    if not slots.is_empty() { visits.push(Visit { area, bucket, slots, is_found: false }) }
  }

  visits
}

// Returns the bucket and the slots that the key may use in each area.
fn candidates(table: Funnel, key: Key) -> List<(Size?, List<Size>)> {
  claim result.size == table.layout.levels.size + 2
  claim every area, (bucket, slots) in result {
    bucket == textbook.bucket_in(table.layout, table.hasher, key, area)
      and slots == textbook.slots_in(table.layout, table.hasher, key, area)
  }

  var areas = List<(Size?, List<Size>)>()
  for level in 0..table.layout.levels.size {
    Bucket { index, start, end } = table.level_bucket(key, level)
    areas.push((index, List.filled_by(end - start, offset => start + offset)))
  }

  areas.push((none, table.random_slots(key)))
  areas.push((none, table.two_choice_slots(key)))
  areas
}

fn holder_of(slots: Slots, slot: Size) -> Key {
  slots.key_at(slot) else panic("an insertion never passes an empty slot")
}
