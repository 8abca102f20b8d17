import ./classic { Probing }
import ./experiment { SlotCount }
import ./fraction { Fraction }
import ./hashing { Hasher }
import ./layout { Layout }

test "a walk retraces the insertion" (probing: Probing, size: u8, seed: u64) {
  slots = Int(size) + 1
  var table = Classic(probing, slots, Hasher(seed))
  insertions = List.filled_by(slots, index => table.insert(Key(index + 1)))
  for index, insertion in insertions {
    key = Key(index + 1)
    route = walk(table, key)
    expect route.last_probe.number == insertion.probes and route.last_probe.slot == insertion.slot
    expect route.first_probes.size == min(insertion.probes - 1, 5)
    for tried, probe in route.first_probes {
      expect probe.number == tried + 1
        and probe.slot == (table.home(key) + tried * route.step) % slots
      expect probe.holder < key and insertions[Int(probe.holder) - 1].slot == probe.slot
    }
  }
}

// Offers as many keys as there are slots, and returns how many failed.
fn check_descents(slots: SlotCount, empty: Fraction, seed: u64) -> Size {
  var table = Funnel(Layout(slots, empty), Hasher(seed))
  insertions = List.filled_by(slots, index => table.insert(Key(index + 1)))
  areas = table.layout.areas()
  for index, insertion in insertions {
    key = Key(index + 1)
    visits = descent(table, key)
    expect visits.sum(visit => visit.slots.size) == insertion.probes
    last = visits[visits.size - 1]
    expect insertion.slot == if last.is_found { last.slots.last() } else { none }

    for depth, visit in visits {
      area = areas[depth]
      expect visit.area == depth and visit.slots.all(slot => area.start <= slot < area.end())
      if visit.is_found { continue }

      // The key left this area, so earlier keys must have had all that it could use there.
      expect visit.slots.all(slot => holder_of(table.slots, slot) < key)
      if visit.bucket is some(bucket) {
        start = area.start + bucket * area.bucket_size
        expect visit.slots == List.filled_by(area.bucket_size, offset => start + offset)
      }
    }
  }

  insertions.count(insertion => insertion.slot is none)
}

test "a descent retraces the insertion" (size: u8, empty: Fraction, seed: u64) {
  _ = check_descents(Int(size) + 1, empty, seed)
}

test "a descent that reaches the two-choice area, or fails, retraces the insertion" {
  expect check_descents(3000, Fraction { numerator: 1, denominator: 8 }, 1) > 0
}
