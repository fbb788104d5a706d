// Notices a left-out file that the copy opens, which shows that the options are wrong.
import ./process { OpenFile }
import ./selection { Selection }
import ./tracker { FirstSample }

pub spec fn is_stray(selection: Selection, first: FirstSample, path: [u8]) -> Bool {
  not first.paths.has(path) and selection.never_takes(path)
}

// Returns the path of such a file, if a later sample than the first has any.
pub fn find(selection: Selection, first: FirstSample, sampled: [OpenFile]) -> List<u8>? {
  sampled.first_where(
    open => not first.paths.has(open.path) and selection.never_takes(open.path)
  )?.path
}
