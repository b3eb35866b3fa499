// The one place that writes the schedule file.
import io

pub data ChangedByOthers {}

// The screen is frozen while a save waits for another copy of this program to finish its own.
const longest_wait = 2s

// Replaces the file in one step, as long as it still holds one of the `expected` versions, or holds
// `revised` already. A save that fails only at its last sync has still replaced the file.
pub fn save(path: Path, expected: [List<u8>], revised: [u8]) {
  io.update(path, wait: longest_wait, contents => {
    current = contents else fail ChangedByOthers {}
    if current != revised and not expected.any(version => version == current) {
      fail ChangedByOthers {}
    }

    copy revised
  })
}

// A file that can't be read may hold anything.
pub fn may_hold(path: Path, contents: [u8]) -> Bool {
  current = io.read(path) catch _ { return true }
  current == contents
}
