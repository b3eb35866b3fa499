// What the file on the disk may hold, and so which moves are unsaved and what a save may replace.
import io
import ./job { Job }
import ./layout
import ./schedule { Schedule, revision_has_the_moved_jobs }
import ./storage
import ./week { Minute }

// Bytes that were read from the file or written to it, and the shift that each job has in them.
pub data Version { contents: Frozen<List<u8>>, shifts: List<Minute> }

pub type ScheduleFile {
  pub readonly path: Path,
  // This stays as it was read, however often it's saved.
  pub readonly schedule: Frozen<Schedule>,
  // The version that was last read or saved, and then those of any later saves that failed but may
  // have replaced it.
  pub readonly versions: List<Version>,
}
  // Each version is the file that was read, with just its shifts applied.
  claim @versions.size > 0
  claim every version in @versions {
    @schedule.is_revision(version.shifts, layout.lines_of(version.contents))
  }
  claim every method {
    identical(@path, old @path) and identical(@schedule, old @schedule)
  }

pub type SaveFailure =
  | would_overwrite
  | cannot_write(io.Error)
  // With no moves to write, a save still checks the file.
  | has_changed
  | cannot_check(io.Error)

pub fn ScheduleFile.new(take path: Path, contents: [u8]) -> ScheduleFile {
  claim result.path == old path and result.is_freshly_read(contents)

  schedule = Schedule.parse(contents)
  version = Version { contents: Frozen.of(copy contents), shifts: schedule.entries.map(_ => 0) }
  ScheduleFile { path, schedule: Frozen.of(schedule), versions: [version] }
}

// Whether these bytes are the only version, and no job has a shift in them.
pub spec fn ScheduleFile.is_freshly_read(self, contents: [u8]) -> Bool {
  @schedule.lines == layout.lines_of(contents)
    and @versions.size == 1
    and @versions[0].contents == contents
    and every shift in @versions[0].shifts { shift == 0 }
}

// Whether finding these bytes in the file means that nothing else has changed it.
pub fn ScheduleFile.is_unchanged(self, found: [u8]) -> Bool {
  @versions.any(version => version.contents[..] == found)
}

// The positions of the jobs whose time the file isn't known to have.
pub fn ScheduleFile.unsaved(self, jobs: [Job]) -> List<Size> {
  proved require @schedule.has_jobs(jobs)
  claim every index in result { index < jobs.size }
  claim every index, each in jobs {
    result.has(index) == any version in @versions { version.shifts[index] != each.shift }
  }

  // A job counts as saved only if the file's text gives it the runs that it has here.
  claim every version in @versions {
    every index, each in jobs {
      result.has(index) or layout.has_job(version.contents, index, each)
    }
  } by {
    revision_has_the_moved_jobs(@schedule, jobs, version.shifts, version.contents)
  }

  var indexes = List<Size>()
  for index, each in jobs {
    if @versions.any(version => version.shifts[index] != each.shift) { indexes.push(index) }
  }

  indexes
}

// Gives the file these jobs' times, and returns how many of them were unsaved.
pub fn ScheduleFile.save(edit self, jobs: [Job]) -> Size {
  proved require @schedule.has_jobs(jobs)

  // What's written has these jobs, and differs from the file that was read only in the moved times.
  claim before storage.save(path, _, written) {
    path == old @path
      and layout.describes(written, jobs)
      and (old @schedule).is_revision(jobs.map(each => each.shift), layout.lines_of(written))
  }

  // It may only replace what this program has read or written.
  claim before storage.save(_, replaceable, _) {
    every contents in replaceable {
      any version in old @versions { version.contents == contents }
    }
  }

  claim before storage.may_hold(path, contents) {
    storage.save(path: path, revised: contents) called
  }

  claim @is_after_save(old self, jobs)
  claim if succeeds { has_just_seen_in_file(old @path, jobs) }

  unsaved = @unsaved(jobs)
  if unsaved.is_empty() {
    found = storage.read_again(@path) catch e { fail SaveFailure.cannot_check(e) }
    if not @is_unchanged(found) { fail SaveFailure.has_changed }
    return 0
  }

  prove unsaved.has(unsaved[0])

  shifts = jobs.map(each => each.shift)
  revised = Version { contents: Frozen.of(@schedule.revised(shifts)), shifts }
  proof revision_has_the_moved_jobs(@schedule, jobs, revised.shifts, revised.contents)
  replaceable = @versions.map(version => copy version.contents[..])
  storage.save(@path, replaceable, revised.contents) catch e {
    io.Error(error) = e else fail SaveFailure.would_overwrite
    if storage.may_hold(@path, revised.contents) { @versions.push_unique(revised) }
    fail SaveFailure.cannot_write(error)
  }

  @versions = [revised]
  unsaved.size
}

// Whether a save of these jobs wrote when it had to, and left the versions as they should be.
pub spec fn ScheduleFile.is_after_save(self, before: ScheduleFile, jobs: [Job]) -> Bool {
  shifts = jobs.map(each => each.shift)
  is_unsaved = any version in before.versions { version.shifts != shifts }

  // The earlier versions are forgotten only if the write succeeds.
  has_right_versions = if storage.save returned _ {
    @versions.size == 1
      and (any storage.save(_, _, written) returned _ { written == @versions[0].contents })
      and @versions[0].shifts == shifts
  } else {
    before.versions.is_prefix_of(@versions)
  }

  // After an error from the disk, the new version is remembered too, unless the file is seen not to
  // have it.
  may_be_written = storage.save failed io.Error and not storage.may_hold returned false
  is_remembered = any version in @versions { version.shifts == shifts }

  // Nothing else is ever taken to be the file.
  has_no_other_version = every version in @versions {
    before.versions.has(version) or storage.save(revised: version.contents) called
  }

  (storage.save called) == is_unsaved
    and has_right_versions
    and (is_remembered or not may_be_written)
    and has_no_other_version
}

// Whether the call has written these jobs to the file, or read them from it.
pub spec fn has_just_seen_in_file(path: Path, jobs: [Job]) -> Bool {
  storage.save returned _ or any storage.read_again(from) returned found {
    from == path and layout.describes(found, jobs)
  }
}
