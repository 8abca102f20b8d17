// Finds a key's route by looking it up in the finished table, one slot at a time. Keys never move
// and are never removed, so the lookup passes the same slots that the insertion did.
import ./classic { Classic }
import ./funnel { Bucket, Funnel }
import ./slots { Key, Slots }

const probes_to_keep = 5

// Probes are numbered from 1.
pub data Probe { number: Size, slot: Size, holder: Key }

// A route through a classic table, which can be too long to keep whole.
pub data Walk { step: Size, first_probes: List<Probe>, last_probe: Probe }

// The part of a funnel key's route that's in one area, given by its position in `Layout.areas`. The
// overflow areas have no one `bucket`. If `is_found`, the key is in the last of `slots`.
pub data Visit { area: Size, bucket: Size?, slots: List<Size>, is_found: Bool }

// The key has to be in the table.
pub fn walk(table: Classic, key: Key) -> Walk {
  (step, size) = (table.step(key), table.slots.size())
  var first_probes = List<Probe>(), slot = table.home(key)
  for number in 1..=size {
    probe = Probe { number, slot, holder: holder_of(table.slots, slot) }
    if probe.holder == key { return Walk { step, first_probes, last_probe: probe } }
    if number <= probes_to_keep { first_probes.push(probe) }
    slot = (slot + step) % size
  }

  panic("a classic table places every key that it has room for")
}

// The key has to have been offered to the table. If it failed, no visit finds it.
pub fn descent(table: Funnel, key: Key) -> List<Visit> {
  var visits = List<Visit>()
  for area, (bucket, slots) in candidates(table, key) {
    if slots.find_where(slot => holder_of(table.slots, slot) == key) is some(position) {
      visits.push(Visit { area, bucket, slots: slots[..position + 1], is_found: true })
      break
    }

    if not slots.is_empty() { visits.push(Visit { area, bucket, slots, is_found: false }) }
  }

  visits
}

// Returns the bucket and the slots that the key may use in each area.
fn candidates(table: Funnel, key: Key) -> List<(Size?, List<Size>)> {
  var areas = List<(Size?, List<Size>)>()
  for level in 0..table.layout.levels.size {
    Bucket { index, start, end } = table.level_bucket(key, level)
    areas.push((index, List.filled_by(end - start, offset => start + offset)))
  }

  areas.push((none, table.random_slots(key)))
  areas.push((none, table.two_choice_slots(key)))
  areas
}

fn holder_of(slots: Slots, slot: Size) -> Key {
  slots.key_at(slot) else panic("an insertion never passes an empty slot")
}
