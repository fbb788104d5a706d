// Notices the first left-out file that the copy opens, which shows that the options are wrong.
import ./process { OpenFile }
import ./selection { Selection }

pub type Strays {
  pub readonly first: List<u8>? = none,
  // What the first sample found, or none before that sample. It may be no part of the copy.
  found_open: List<List<u8>>? = none,
}
  claim @first is none or @found_open is not none

pub spec fn Strays.is_stray(self, selection: Selection, path: [u8]) -> Bool {
  @found_open is some(paths) and not paths.any(each => each == path) and selection.never_takes(path)
}

pub fn Strays.new() -> Strays { Strays {} }

pub fn Strays.observe(edit self, selection: Selection, sampled: [OpenFile]) {
  // The warning never changes, and the first sample is remembered for good.
  claim old @first is none or @first == old @first
  claim @found_open == (old @found_open else sampled.map(open => open.path))

  // It's given as soon as a later sample has a left-out file, and names such a file.
  claim if old @first is none {
    (@first is not none) == any open in sampled { (old self).is_stray(selection, open.path) }
  }

  claim if old @first is none and @first is some(path) {
    (old self).is_stray(selection, path) and any open in sampled { open.path == path }
  }

  if @first is not none { return }
  found_open = @found_open else {
    @found_open = sampled.map(open => open.path)
    return
  }

  @first = sampled.first_where(
    open => not found_open.has(open.path) and selection.never_takes(open.path)
  )?.path
}
