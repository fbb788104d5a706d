fn paths_of(typed: Str) -> Text {
  selection = Selection.new([], typed.split(' ').map(path => copy path)) catch PathError(e) {
    return "{e.typed}: {e.fault.name}"
  }

  selection.only.keys().join(" ")
}

test paths_of {
  "./docs/ mail//./cur a..b" => "docs mail/cur a..b"
  "mail mailbox mai"         => "mail mailbox mai"
  "/mail"                    => "/mail: absolute"
  ""                         => ": whole_source"
  "."                        => ".: whole_source"
  "./"                       => "./: whole_source"
  "mail/../docs"             => "mail/../docs: goes_up"
  "mail ./mail/"             => "./mail/: overlaps"
  "mail mail/cur"            => "mail/cur: overlaps"
  "mail/cur/1 mail"          => "mail/cur/1: overlaps"
}

fn start_depth(path: Str) -> Int { Selection.new([], ["a", "m/c"]).start_depth(path) }

test start_depth {
  "a"        => 1
  "a/b/link" => 1
  "m/c"      => 2
  "m/c/link" => 2
  "m/link"   => 0
}
