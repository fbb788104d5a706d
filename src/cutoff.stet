// The rule for which files are new, which the survey and each sample both go by. A new file may
// have been replaced, and then the copy goes by an inode or a place in the listing that it no
// longer has.
import system { FileTime }

// Whatever has changed since the watched process began has at least this time of change.
pub data Cutoff { time: FileTime }

// Takes the times of change of a file and of its folder.
pub fn Cutoff.is_new(self, file: FileTime, folder: FileTime) -> Bool {
  @is_reached_by(file) and @is_reached_by(folder)
}

pub fn Cutoff.is_reached_by(self, changed: FileTime) -> Bool { changed >= @time }
