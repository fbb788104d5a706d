// Notices the first left-out file that the copy opens, which shows that the options are wrong.
import ./process { OpenFile }
import ./selection { Selection }

pub type Strays {
  pub readonly first: List<u8>? = none,
  // What the first sample found, or none before that sample. It may be no part of the copy.
  found_open: List<List<u8>>? = none,
}

pub fn Strays.new() -> Strays { Strays {} }

pub fn Strays.observe(edit self, selection: Selection, sampled: [OpenFile]) {
  if @first is not none { return }
  found_open = @found_open else {
    @found_open = sampled.map(open => open.path)
    return
  }

  @first = sampled.first_where(
    open => not found_open.has(open.path) and selection.never_takes(open.path)
  )?.path
}
