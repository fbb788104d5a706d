// Which part of the source the copy takes. Paths are below the source, and in
// `system.decode_file_name`'s form.
import ./patterns { Pattern }

pub type Selection { patterns: List<Pattern> }

pub fn Selection.new(patterns: [Text]) -> Selection {
  Selection { patterns: patterns.map(text => Pattern.parse(text)) }
}

// Takes a name in a folder that's kept.
pub fn Selection.leaves_out(self, path: Str, is_folder: Bool) -> Bool {
  @patterns.any(pattern => pattern.matches(path, is_folder))
}
