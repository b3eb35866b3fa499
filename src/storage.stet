// The one place that writes the schedule file.
import file_details
import io

pub data ChangedByOthers {}

// The screen is frozen while a save waits for another copy of this program to finish its own.
const longest_wait = 2s

// Replaces the file in one step, as long as it still holds one of the `expected` versions, or holds
// `revised` already. A save that fails only at its last sync has still replaced the file.
pub fn save(path: Path, expected: [List<u8>], revised: [u8]) {
  claim never uses files except [io.update]
  claim before io.update(target, _, _, _) { target == path }
  claim if succeeds { io.update returned _ }

  io.update(path, wait: longest_wait, contents => {
    // Someone else's edit is never replaced, and a file that they removed isn't brought back.
    claim succeeds
      == (contents is some(found)
        and (found == revised or any version in expected { version == found }))
    claim if succeeds { result == revised }

    current = contents else fail ChangedByOthers {}
    if current != revised and not expected.any(version => version == current) {
      fail ChangedByOthers {}
    }

    copy revised
  })
}

// A file that can't be read may hold anything, but a pipe or a device holds nothing.
pub fn may_hold(path: Path, contents: [u8]) -> Bool {
  claim never uses files except [read_again]
  claim read_again(path) called
  claim result
    != (read_again failed io.Error { reason: :not_file, .. }
      or any read_again(from) returned found { from == path and found != contents })

  current = read_again(path) catch e { return e.reason is not :not_file }
  current == contents
}

// This refuses a named pipe, where io.read would wait for a writer that may never come.
pub fn read_again(path: Path) -> List<u8> {
  claim never uses files except [file_details.open_regular_file, io.File.read_all]
  claim before file_details.open_regular_file(opened) { opened == path }
  claim if succeeds {
    any io.File.read_all(_, _) returned found { found == result }
  }

  file_details.open_regular_file(path).read_all()
}
