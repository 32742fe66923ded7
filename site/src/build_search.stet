// Which builds a field offers for what's been typed in it.
import text_search
import ../../share/spelling
import ../../src/builds { ShownBuild }

// The server ignores spacing, so this has to, or a known build would seem to be missing.
pub fn name_contains(build: ShownBuild, typed: Str) -> Bool {
  text_search.contains(spelling.without_spacing(build.name), spelling.without_spacing(typed))
}

// A field lists only the first few, and Enter may pick the top one. So the build that has the typed
// name goes there, and its exact spelling decides between any that an earlier release let share it.
pub fn named_first(found: [ShownBuild], typed: Str) -> List<ShownBuild> {
  key = spelling.key_of(typed)
  named = found.filter(build => spelling.key_of(build.name) == key)
  named.sorted_by(build => build.name != typed) + found.filter(build => not named.has(build))
}

// Whether recording a timing under this name would add a build.
pub fn is_new(known: [ShownBuild], typed: Str) -> Bool {
  key = spelling.key_of(typed)
  not key.is_empty() and known.all(build => spelling.key_of(build.name) != key)
}
