// The one place that writes the schedule file.
import io

pub data ChangedByOthers {}

// The screen is frozen while a save waits for another copy of this program to finish its own.
const longest_wait = 2s

// Replaces the file in one step, as long as it still holds `expected`. It may also hold `revised`
// already, as after a save that failed only at its last sync.
pub fn save(path: Path, expected: [u8], revised: [u8]) {
  io.update(path, wait: longest_wait, contents => {
    current = contents else fail ChangedByOthers {}
    if current != expected and current != revised { fail ChangedByOthers {} }
    copy revised
  })
}
