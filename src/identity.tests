import ./schedule { Schedule }

fn entries_named(names: [List<u8>]) -> List<Entry> {
  Schedule.parse(names.map(name => concat(["mon 02:00 1h ", name, "\n"])).join("")).entries
}

// Each letter is a job's name.
fn lettered(letters: Str) -> List<Entry> { entries_named(letters.bytes.map(letter => [letter])) }

test "a job is found by its name, wherever its line is" {
  expect counterparts(lettered("abc"), lettered("cxa")) == [2, none, 0]
  expect counterparts(lettered("a"), []) == [none] and counterparts([], lettered("a")).is_empty()
}

test "a name that several jobs have, on either side, is no one's" {
  expect counterparts(lettered("ab"), lettered(each("baa", "baaa"))) == [none, 0]
  expect counterparts(lettered("aab"), lettered(each("ba", "baa"))) == [none, none, 0]
}

fn are_one_name(ours: [u8], theirs: [u8]) -> Bool {
  counterparts(entries_named([ours]), entries_named([theirs])) == [0]
}

test "capitals, inner spaces and bytes that aren't text are all part of a name" {
  expect not are_one_name(
    "full backup",
    each("Full backup", "full  backup", "full\tbackup", "full"),
  )
  expect are_one_name([0xe9], [0xe9]) and not are_one_name([0xe9], [0xe8])
}

test "a limit, a comment and a line's ending are no part of a name" {
  expect are_one_name("full backup", each("  full backup\r", "full backup @sat", "full backup # x"))
}
