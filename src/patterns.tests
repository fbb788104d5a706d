import system

// A path that ends in a slash is a folder.
fn matched(pattern: Str, path: Str) -> Bool {
  Patterns.parse([pattern]).any_matches(path.trim_suffix("/"), path.ends_with("/"))
}

test matched {
  "cache", "mail/cache/"       => true
  "cache", "cache"             => true
  "ache", "cache/"             => false
  "Cache", "cache/"            => false
  "mail/cache", "a/mail/cache" => true
  "mail/cache", "email/cache"  => false
  "mail/cache", "cache"        => false
  "mail//cache", "mail/cache"  => true

  "/cache", "cache/"           => true
  "/cache", "mail/cache/"      => false
  "./cache", "cache/"          => true
  "./cache", "mail/cache/"     => false
  "./", "cache/"               => false
  ".cache", "mail/.cache/"     => true

  "cache/", "mail/cache/"      => true
  "cache/", "mail/cache"       => false

  "*.tmp", "docs/.tmp"         => true
  "/*.tmp", "docs/f1.tmp"      => false
  "d*1", "docs/f1"             => false
  "docs?f1", "docs/f1"         => false
  "?git", ".git/"              => true
  "/*/c??", "mail/cur/"        => true
  "/*/c??", "mail/cache/"      => false
  "?", "é"                     => true
  "*??", "€"                   => false
  "\{a,b}", "a"                => false
}

test "a byte that isn't UTF-8 is one character, and matches only itself" {
  (odd, other) = (system.decode_file_name([0xff]), system.decode_file_name([0xfe]))
  expect matched("a?", "a{odd}") and matched("*{odd}", "a{odd}") and not matched(other, odd)
}

test "each of several patterns with one last name is tried" {
  patterns = Patterns.parse(["a/x", "b/x", "c/?"])
  expect patterns.any_matches(each("a/x", "b/x", "c/x"), false)
    and not patterns.any_matches("d/x", false)
}

expect Pattern.parse(each("", "/", "//")) fails :no_name(_)
expect Pattern.parse(each("*.[oa]", "a\\b", "**/cache", "a**")) fails :unsupported(_)

// The plain way: a character at a time, over the whole path.
fn fits(pattern: Str, path: Str) -> Bool {
  first = pattern.get(0) else return path.is_empty()
  has_next = path.get(0) is some(next) and (next == first or (first is '*' | '?' and next != '/'))
  if first != '*' { return has_next and fits(pattern[1..], path[1..]) }
  fits(pattern[1..], path) or (has_next and fits(pattern, path[1..]))
}

table Piece | text: Str {
  a         | "a"
  dotted    | ".a"
  any_name  | "*"
  one       | "?"
  ending    | "*a"
  longer    | "?*?"
}

table Word | text: Str {
  a        | "a"
  dotted   | ".a"
  other    | "b"
  longer   | "aab"
}

type Pieces = List<Piece> where 1 <= it.size <= 3
type Words = List<Word> where 1 <= it.size <= 3

test "a pattern matches as a plain model does" (
  pieces: Pieces,
  needs_folder: Bool,
  words: Words,
  is_folder: Bool,
) {
  start = each("", "/", "./")
  body = pieces.map(piece => piece.text).join("/")
  names = words.map(word => word.text)
  tails = List.filled_by(if start == "" { names.size } else { 1 }, at => names[at..].join("/"))

  patterns = Patterns.parse(["{start}{body}{if needs_folder { "/" } else { "" }}"])
  expect patterns.any_matches(names.join("/"), is_folder)
    == (tails.any(tail => fits(body, tail)) and (is_folder or not needs_folder))
}
