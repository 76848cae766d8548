// Decides from a file's path what a change to it needs.
import glob
import ./brackets { Choice }

pub type Need = nothing | reload | restart | build

// What's wrong with the way a path is spelled.
pub table Fault | message: Str {
  empty         | "it's empty"
  absolute      | "it begins with /. Write it from the working folder, as in ./src"
  home          | "it begins with ~. Write it from the working folder, as in ./src"
  parent_part   | "it has .. as a part, and only the working folder is watched"
  doubled_slash | "it has a doubled slash"
  late_dot      | "it has . as a part after its start"
  escaped_start | "it has a backslash in the . or ./ at its start"
}

pub type Reason = syntax(glob.Error) | path(Fault) | expansion(path: Text, Fault)
pub data BadPattern { pattern: Text, reason: Reason }

pub fn BadPattern.explain(self) -> Text {
  match @reason {
    :syntax(error) => "\"{@pattern}\": {error}"
    :path(fault) => "\"{@pattern}\": {fault.message}"
    :expansion(path, fault) => "\"{@pattern}\" expands to \"{path}\": {fault.message}"
  }
}

// One that ends in a slash only matches folders.
pub data Pattern { names: glob.Pattern, with_sets: List<Choice>, only_folders: Bool }

fn Pattern.matches(self, path: Str) -> Bool {
  claim result == is_match(self, path)

  @names.matches(path) or brackets.match_as_written(@with_sets, path)
}

spec fn is_match(pattern: Pattern, path: [u8]) -> Bool {
  opaque
  pattern.names.matches_path(path) or brackets.match_as_written(pattern.with_sets, path)
}

pub type Patterns {
  pub readonly build: List<Pattern>,
  pub readonly restart: List<Pattern>,
  pub readonly reload: List<Pattern>,
  pub readonly ignore: List<Pattern>,
  pub readonly editor_files: List<Pattern>,
}

const version_control: List<Text> = [".git", ".hg"]

// Editors' backup, lock and swap files.
const editor_files: List<Text> = ["*~", ".#*", "#*#", ".*.sw?", "4913"]

// The patterns as they're written on the command line.
pub data Options {
  build_on: List<Text> = [],
  restart_on: List<Text> = [],
  reload_on: List<Text> = [],
  ignore: List<Text> = [],
}

pub fn Patterns.read(options: Options) -> Patterns {
  Patterns {
    build: read_all(options.build_on),
    restart: read_all(options.restart_on),
    reload: read_all(options.reload_on),
    ignore: read_all(version_control) + read_all(options.ignore),
    editor_files: read_all(editor_files),
  }
}

fn read_all(patterns: [Text]) -> List<Pattern> { patterns.map(pattern => read_one(pattern)) }

fn read_one(pattern: Str) -> Pattern {
  if find_fault(pattern) is some(fault) { fail BadPattern { pattern, reason: :path(fault) } }
  options = glob.Options {}
  names = glob.Pattern.read(pattern.trim_suffix("/"), options) catch error {
    fail BadPattern { pattern, reason: :syntax(error) }
  }

  // Braces can hide a path, as in {src,../lib}.
  paths = glob.expand_braces(pattern, options.max_expanded_bytes)
    else panic("a pattern that has been read expands within that limit")
  for path in paths {
    if find_fault(path) is some(fault) {
      fail BadPattern { pattern, reason: :expansion(path, fault) }
    }
  }

  // To glob, . is only a name, which no file has.
  if paths.any(path => path == "." or path == "./") {
    everything = glob.Pattern.read("**", options) catch _ { panic("** is a valid pattern") }
    return Pattern { names: everything, with_sets: [], only_folders: false }
  }

  with_sets = paths.filter_map(path => Choice.read(path.trim_suffix("/")))
  Pattern { names, with_sets, only_folders: pattern.ends_with("/") }
}

fn find_fault(path: Str) -> Fault? {
  // A dot or a slash is still one after a backslash.
  plain = path.replace(`\.`, ".").replace(`\/`, "/")
  parts = plain.split('/').list()
  if plain.is_empty() { return :empty }
  if plain.starts_with("/") { return :absolute }
  if parts[0] == "~" { return :home }
  if parts.has("..") { return :parent_part }
  if plain.contains("//") { return :doubled_slash }
  if parts[1..].has(".") { return :late_dot }
  if parts[0] == "." and path.cut('/').0 != "." { return :escaped_start }
  none
}

const special = ascii_set(`*?{}\`)

// Returns each path on the way to a pattern's first part that isn't a plain name, from the top
// down. The pattern has to be one that's accepted.
pub fn plain_paths(pattern: Str) -> List<Text> {
  var names = List<Str>(), paths = List<Text>()
  for part in pattern.split('/') {
    if part.find_in(special) is not none { break }
    if part is "." | "" { continue }
    names.push(part)
    paths.push(names.join("/"))
  }

  paths
}

// A link counts as a file, wherever it leads.
pub fn Patterns.need(self, file: Str) -> Need {
  claim (result is :build) == (is_covered(file, false, @build) and not is_left_out(file, self))
  claim (result is :restart)
    == (is_covered(file, false, @restart)
      and not is_covered(file, false, @build)
      and not is_left_out(file, self))
  claim (result is :reload)
    == (is_covered(file, false, @reload)
      and not is_covered(file, false, @restart)
      and not is_covered(file, false, @build)
      and not is_left_out(file, self))

  if @ignores(file, is_folder: false) or @is_editor_file(file) { return :nothing }
  if covers(@build, file, is_folder: false) { return :build }
  if covers(@restart, file, is_folder: false) { return :restart }
  if covers(@reload, file, is_folder: false) { :reload } else { :nothing }
}

pub fn Patterns.ignores(self, path: Str, is_folder: Bool) -> Bool {
  claim result == is_covered(path, is_folder, @ignore)

  covers(@ignore, path, is_folder)
}

// Unlike `covers`, this doesn't try the folders above the file, since posts/4913 is the user's.
fn Patterns.is_editor_file(self, file: Str) -> Bool {
  @editor_files.any(pattern => pattern.matches(file))
}

// A pattern that matches a folder covers everything below it.
fn covers(patterns: [Pattern], path: Str, is_folder: Bool) -> Bool {
  claim result == is_covered(path, is_folder, patterns)

  var place: Str = path
  loop {
    invariant ends_a_name(path, place.size) and place == path[..place.size]
    invariant every size in place.size + 1..=path.size {
      not is_covered_at(size, path, is_folder, patterns)
    }

    is_file = place.size == path.size and not is_folder
    if patterns.any(pattern => not (is_file and pattern.only_folders) and pattern.matches(place)) {
      return true
    }

    (folder, some(_)) = place.cut_last('/') else return false
    place = folder
  }
}

// Whether the path's first `size` bytes are the whole of it, or a folder above it.
spec fn ends_a_name(path: [u8], size: Int) -> Bool {
  size == path.size or (0 <= size < path.size and path[size] == '/')
}

spec fn is_covered(path: [u8], is_folder: Bool, patterns: [Pattern]) -> Bool {
  any size in 0..=path.size { is_covered_at(size, path, is_folder, patterns) }
}

spec fn is_covered_at(size: Int, path: [u8], is_folder: Bool, patterns: [Pattern]) -> Bool {
  ends_a_name(path, size) and any pattern in patterns {
    is_match(pattern, path[..size])
      and if pattern.only_folders { size < path.size or is_folder } else { true }
  }
}

spec fn is_left_out(file: [u8], patterns: Patterns) -> Bool {
  is_covered(file, false, patterns.ignore)
    or any pattern in patterns.editor_files { is_match(pattern, file) }
}

// The watch doesn't enter an ignored folder, and no save is lost by that. Nor is one lost for being
// deep inside a folder that matters.
pub proof fn a_folder_stands_for_all_below_it(patterns: Patterns, folder: Str, file: Str) {
  require folder.size < file.size, file.bytes[..folder.size + 1] == folder.bytes + ['/']

  claim if patterns.ignores(folder, is_folder: true) { patterns.need(file) is :nothing }
  claim if is_covered(folder, true, patterns.build) {
    patterns.need(file) is :build or is_left_out(file, patterns)
  }

  claim if is_covered(folder, true, patterns.restart) {
    patterns.need(file) is :restart | :build or is_left_out(file, patterns)
  }

  claim if is_covered(folder, true, patterns.reload) {
    patterns.need(file) is not :nothing or is_left_out(file, patterns)
  }
}
