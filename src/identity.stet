// Which job in one version of the file is which in another.
import ./schedule { Entry }

// Whether the job at `index` has this name, and no other job does.
pub spec fn is_only_one_named(entries: [Entry], index: Int, name: [u8]) -> Bool {
  0 <= index < entries.size
    and every at, entry in entries { (entry.exact_name == name) == (at == index) }
}

pub spec fn are_same_job(ours: [Entry], our_index: Int, theirs: [Entry], their_index: Int) -> Bool {
  entry = ours.get(our_index) else return false
  is_only_one_named(ours, our_index, entry.exact_name)
    and is_only_one_named(theirs, their_index, entry.exact_name)
}

// For each of our jobs, its position among theirs. It has one if just one job on each side has its
// name.
pub fn counterparts(ours: [Entry], theirs: [Entry]) -> List<Size?> {
  claim result.size == ours.size
  claim every index, found in result {
    if found is some(other) {
      are_same_job(ours, index, theirs, other)
    } else {
      every other in 0..theirs.size { not are_same_job(ours, index, theirs, other) }
    }
  }

  our_positions = positions_by_name(ours)
  their_positions = positions_by_name(theirs)
  ours.map(
    entry => match (our_positions.get(entry.exact_name), their_positions.get(entry.exact_name)) {
      (some(:only(_)), some(:only(other))) => other
      else => none
    }
  )
}

type Position = only(Size) | several

fn positions_by_name(entries: [Entry]) -> Map<List<u8>, Position> {
  var positions = Map<List<u8>, Position>()
  for index, entry in entries {
    positions[entry.exact_name] = if positions.has(entry.exact_name) {
      :several
    } else {
      :only(index)
    }
  }

  positions
}
