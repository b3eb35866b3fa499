// Which job in one version of the file is which in another.
import ./schedule { Entry }

// Whether the job at `index` has this name, and no other job does.
pub spec fn is_only_one_named(entries: [Entry], index: Int, name: [u8]) -> Bool {
  0 <= index < entries.size
    and every at, entry in entries { (entry.exact_name == name) == (at == index) }
}

pub spec fn are_same_job(ours: [Entry], our_index: Int, theirs: [Entry], their_index: Int) -> Bool {
  entry = ours.get(our_index) else return false
  is_only_one_named(ours, our_index, entry.exact_name)
    and is_only_one_named(theirs, their_index, entry.exact_name)
}

// For each of our jobs, its position among theirs. It has one if just one job on each side has its
// name.
pub fn counterparts(ours: [Entry], theirs: [Entry]) -> List<Size?> {
  claim result.size == ours.size
  claim every index, found in result {
    if found is some(other) {
      are_same_job(ours, index, theirs, other)
    } else {
      every other in 0..theirs.size { not are_same_job(ours, index, theirs, other) }
    }
  }

  our_positions = positions_by_name(ours)
  their_positions = positions_by_name(theirs)
  ours.map(entry => {
    here = our_positions[entry.exact_name]
    there = try their_positions.get(entry.exact_name)
    if here.first == here.last and there.first == there.last { there.first } else { none }
  })
}

// The first and the last job that have some name.
data Positions { first: Size, last: Size }

spec fn are_positions_in(entries: [Entry], positions: Map<List<u8>, Positions>) -> Bool {
  (every index, entry in entries {
    positions.get(entry.exact_name) is some(found) and found.first <= index <= found.last
  })
    and every name, found in positions {
      found.first <= found.last < entries.size
        and entries[found.first].exact_name == name
        and entries[found.last].exact_name == name
    }
}

fn positions_by_name(entries: [Entry]) -> Map<List<u8>, Positions> {
  claim are_positions_in(entries, result)

  var positions = Map<List<u8>, Positions>()
  for index, entry in entries {
    first = positions.get(entry.exact_name)?.first else index
    positions[entry.exact_name] = Positions { first, last: index }
  }

  positions
}
