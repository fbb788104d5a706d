// The patterns of `--exclude`. They and the paths are in `system.decode_file_name`'s form.
import glob
import system

type Pattern { names: List<Text>, is_anchored: Bool, needs_folder: Bool }

pub type PatternError = no_name(Text) | unsupported(Text)

pub PatternError is Shown {
  fn text(self) -> LogLine {
    match self {
      :no_name(pattern) => "the pattern {pattern} is empty or has only slashes"
      :unsupported(pattern) => {
        typed = system.unquoted_line(pattern)  // Quoting would hide a backslash.
        "the pattern {typed} has [, \\ or **, which aren't supported"
      }
    }
  }
}

fn Pattern.parse(text: Str) -> Pattern {
  if text.trim_chars("/").is_empty() { fail PatternError.no_name(text) }
  if text.has('[') or text.has('\\') or text.contains("**") { fail PatternError.unsupported(text) }

  Pattern {
    names: text.trim_prefix("./")
      .split('/')
      .filter(name => not name.is_empty())
      .map(name => copy name),
    is_anchored: text.starts_with("/") or text.starts_with("./"),
    needs_folder: text.ends_with("/"),
  }
}

// Takes a path below the source. It doesn't ask whether a folder above that matches.
fn Pattern.matches(self, path: Str, is_folder: Bool) -> Bool {
  if @needs_folder and not is_folder { return false }

  var above: Str? = path
  for _, wanted in reverse @names {
    (before, after) = (above else return false).cut_last('/')
    if not glob.matches_wildcard(wanted, after else before) { return false }
    above = if after is none { none } else { before }
  }

  above is none or not @is_anchored
}

// A file of patterns may have thousands, so those whose last name has no wildcard are kept by it.
pub type Patterns { by_last_name: Map<Text, List<Pattern>> = Map(), others: List<Pattern> = [] }

pub fn Patterns.parse(texts: [Text]) -> Patterns {
  var patterns = Patterns {}
  for text in texts {
    pattern = Pattern.parse(text)
    if pattern.names.last() is some(name) and not name.has('*') and not name.has('?') {
      patterns.by_last_name.get_or_insert(name, []).push(pattern)
    } else {
      patterns.others.push(pattern)
    }
  }

  patterns
}

pub fn Patterns.any_matches(self, path: Str, is_folder: Bool) -> Bool {
  named = @by_last_name.get(path.cut_last('/').1 else path)
  (named is some(alike) and alike.any(pattern => pattern.matches(path, is_folder)))
    or @others.any(pattern => pattern.matches(path, is_folder))
}
