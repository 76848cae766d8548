fn need_of(path: Str) -> Need {
  patterns = Patterns.read(Options {
    build_on: ["*.\{c,h}", "./Makefile"],
    restart_on: ["templates", "config/*.toml"],
    ignore: ["out/", "*_gen.c", "./app.c"],
  })

  patterns.need(path)
}

test need_of {
  "main.c"               => :build
  "src/deep/list.h"      => :build
  "Makefile"             => :build
  "docs/Makefile"        => :nothing
  "templates/a/home.txt" => :restart
  "templates/helper.c"   => :build
  "config/dev.toml"      => :restart
  "config/old/dev.toml"  => :nothing
  "README.md"            => :nothing
  "out/main.c"           => :nothing
  "outer/main.c"         => :build
  "src/parser_gen.c"     => :nothing
  "app.c"                => :nothing
  "src/app.c"            => :build
  ".git/hooks/x.c"       => :nothing
  "src/.#main.c"         => :nothing
  "templates/.home.swp"  => :nothing
  "templates/home.txt~"  => :nothing
}

test "unasked, only version control's folders hide what's in them" (name: Text) {
  folder = each(name, "{name}~", ".#{name}", "#{name}#", ".{name}.swp", "4913").replace("/", "-")
  if folder is "" | "." | ".." | ".git" | ".hg" { return }
  patterns = Patterns.read(Options { build_on: ["."] })
  expect not patterns.ignores("src/{folder}", is_folder: true)
  expect patterns.need("src/{folder}/main.c") is :build
}

test "an editor's own files need nothing" {
  name = each("a.c~", ".#a.c", "#a.c#", ".a.c.swp", "4913")
  expect Patterns.read(Options { build_on: ["."] }).need("{each("", "src/")}{name}") is :nothing
}

expect Patterns.read(Options { build_on: ["*.c"], restart_on: ["!x"] }) fails BadPattern {
  pattern: "!x",
  ..,
}

fn refusal(pattern: Text) -> Text {
  _ = Patterns.read(Options { build_on: [pattern] }) catch e { return e.explain() }
  "accepted"
}

test refusal {
  ""                => `"": it's empty`
  "/"               => `"/": it begins with /. Write it from the working folder, as in ./src`
  "/src"            => `"/src": it begins with /. Write it from the working folder, as in ./src`
  "~"               => `"~": it begins with ~. Write it from the working folder, as in ./src`
  "./~"             => "accepted"
  "a/~"             => "accepted"
  "*~"              => "accepted"
  "~*"              => "accepted"
  "a/../b"          => `"a/../b": it has .. as a part, and only the working folder is watched`
  "src//"           => `"src//": it has a doubled slash`
  "src/."           => `"src/.": it has . as a part after its start`
  "././src"         => `"././src": it has . as a part after its start`
  `src/\./a`        => `"src/\./a": it has . as a part after its start`
  `\./src`          => `"\./src": it has a backslash in the . or ./ at its start`
  `.\/src`          => `".\/src": it has a backslash in the . or ./ at its start`
  `{src,}`          => `"{src,}" expands to "": it's empty`
  `src/{,gen}/*.c`  => `"src/{,gen}/*.c" expands to "src//*.c": it has a doubled slash`
  `src/{,gen/}*.c`  => "accepted"
  `{build,dist}/`   => "accepted"
  `{.,src}/*.c`     => "accepted"
  `\.env`           => "accepted"
  `\\./a`           => "accepted"
  "..."             => "accepted"
  "not/there/yet.c" => "accepted"
}

expect Patterns.read(Options { build_on: [`{.,src}`] }).need("docs/a.txt") is :build
expect Patterns.read(Options { build_on: [each("./", `{.,src}/`)] }).need("main.c") is :build

expect Patterns.read(Options { ignore: [`{build/,dist/}`] }) fails BadPattern {
  reason: :syntax(_),
  ..,
}

expect Patterns.read(Options { ignore: ["build/"] }).ignores("src/build", is_folder: true)

expect Patterns.read(Options { build_on: ["*.c"], restart_on: ["."], ignore: ["."] }).need("main.c")
  is :nothing

expect Patterns.read(Options { build_on: [`{a,b}`.repeat(100)] }) fails BadPattern {
  reason: :syntax(_),
  ..,
}

test plain_paths {
  "./"            => []
  "./src/web/"    => ["src", "src/web"]
  "src/*/web"     => ["src"]
  `src/{a/b,c}/d` => ["src"]
  `src/a\/b`      => ["src"]
  "app/[id]/*.c"  => ["app", "app/[id]"]
}

type Option = build_on | restart_on | reload_on | ignore
type Spelling = plain | escaped_dots | escaped_slashes | among_choices | last_part_among_choices

table Part    | text: Str {
  blank       | ""
  here        | "."
  up          | ".."
  name        | "src"
  dotted_name | "..a"
  tilde       | "~"
}

type Parts = List<Part> where 1 <= it.size <= 5

fn spell(parts: Parts, spelling: Spelling) -> Text {
  var texts = parts.map(part => copy part.text)
  if spelling is :last_part_among_choices { texts.push("\{{texts.pop() else ""},other}") }
  path = texts.join("/")
  match spelling {
    :plain | :last_part_among_choices => path
    :escaped_dots => path.replace(".", `\.`)
    :escaped_slashes => path.replace("/", `\/`)
    :among_choices => "\{other,{path}}"
  }
}

// Follows a path from the working folder as a shell and the system would, and returns the names
// that lead to where it ends. That's none if it names nothing, or leaves the folder.
fn follow(parts: Parts) -> List<Str>? {
  if parts[0] is :blank | :tilde { return none }
  var names = List<Str>()
  for part in parts {
    match part {
      :blank | :here => {}
      :up => _ = try names.pop()
      :name | :dotted_name | :tilde => names.push(part.text)
    }
  }

  names
}

// Returns whether the option has its effect on the file, or none if the pattern is refused.
fn is_obeyed(option: Option, pattern: Text, file: Str) -> Bool? {
  {
    match option {
      :build_on => Patterns.read(Options { build_on: [pattern] }).need(file) is :build
      :restart_on => Patterns.read(Options { restart_on: [pattern] }).need(file) is :restart
      :reload_on => Patterns.read(Options { reload_on: [pattern] }).need(file) is :reload
      :ignore =>
        Patterns.read(Options { build_on: ["*"], ignore: [pattern] }).need(file) is :nothing
    }
  } catch _ {
    none
  }
}

test "however a path is spelled, it's refused or it covers just the place that it names" (
  parts: Parts,
) {
  option = each(Option.all)
  pattern = spell(parts, each(Spelling.all))
  covers_elsewhere = is_obeyed(option, pattern, "elsewhere/file") else return
  place = follow(parts)
  expect place is some(names) and covers_elsewhere == names.is_empty()
  for below in ["file", "deep/er/.env"] {
    expect place is some(names) and is_obeyed(option, pattern, (names + [below]).join("/")) == true
  }
}

test "a path is accepted if it's only names, with ./ before them or / after them" (parts: Parts) {
  var names = parts[..]
  if names.size > 1 and names.last() == :blank { names = names[..names.size - 1] }
  if names.first() == :here { names = names[1..] }
  is_accepted = is_obeyed(each(Option.all), spell(parts, :plain), "file") is not none
  expect is_accepted
    == (parts[0] is not :tilde and names.all(part => part is :name | :dotted_name | :tilde))
}

table Name | text: Str {
  a        | "a"
  ab       | "ab"
  source   | "b.c"
  hidden   | ".c"
  accented | "é"
}

table Piece   | text: Str {
  a           | "a"
  star        | "*"
  extension   | "*.c"
  prefix      | "a*"
  one_letter  | "?"
  letter_set  | "[a-c]b"
  choice      | `{ab,b.c}`
  any_folders | "**"
}

table fits(piece: Piece, name: Name) -> Bool {
  :star or :any_folders | _                  => true
  :a                    | :a                 => true
  :extension            | :source or :hidden => true
  :prefix               | :a or :ab          => true
  :one_letter           | :a or :accented    => true
  :letter_set           | :ab                => true
  :choice               | :ab or :source     => true
  _                     | _                  => false
}

type Pieces = List<Piece> where 1 <= it.size <= 4
data Sketch { begins_with_dot: Bool, pieces: Pieces, ends_with_slash: Bool }
type Sketches = List<Sketch> where it.size <= 2

fn Sketch.spell(self) -> Text {
  middle = @pieces.map(piece => copy piece.text).join("/")
  "{if @begins_with_dot { "./" } else { "" }}{middle}{if @ends_with_slash { "/" } else { "" }}"
}

// This is README.md's account of patterns, and uses neither glob nor the code above.
fn Sketch.applies_to(self, file: [Name]) -> Bool {
  // After a slash, it has to match one of the folders that the file is in.
  names = if @ends_with_slash { file[..file.size - 1] } else { file }
  if @pieces is [piece] and not @begins_with_dot { return names.any(name => fits(piece, name)) }
  fits_start(@pieces, names)
}

fn fits_start(pieces: [Piece], names: [Name]) -> Bool {
  if pieces.is_empty() { return true }
  if names.is_empty() { return false }
  if pieces[0] is :any_folders {
    return fits_start(pieces[1..], names) or fits_start(pieces, names[1..])
  }

  fits(pieces[0], names[0]) and fits_start(pieces[1..], names[1..])
}

fn every_file(depth: Int) -> List<List<Name>> {
  var files = List<List<Name>>()
  for name in Name.all {
    files.push([name])
    if depth > 1 { files += every_file(depth - 1).map(below => [name] + below) }
  }

  files
}

fn compare_with_model(
  depth: Int,
  build: [Sketch] = [],
  restart: [Sketch] = [],
  reload: [Sketch] = [],
  ignore: [Sketch] = [],
) {
  patterns = Patterns.read(Options {
    build_on: build.map(sketch => sketch.spell()),
    restart_on: restart.map(sketch => sketch.spell()),
    reload_on: reload.map(sketch => sketch.spell()),
    ignore: ignore.map(sketch => sketch.spell()),
  })

  for file in every_file(depth) {
    expected: Need = if ignore.any(sketch => sketch.applies_to(file)) {
      :nothing
    } else if build.any(sketch => sketch.applies_to(file)) {
      :build
    } else if restart.any(sketch => sketch.applies_to(file)) {
      :restart
    } else if reload.any(sketch => sketch.applies_to(file)) {
      :reload
    } else {
      :nothing
    }

    path = file.map(name => copy name.text).join("/")
    expect (path, patterns.need(path)) == (path, expected)
  }
}

test "a pattern covers the files that a plain model says" (sketch: Sketch) {
  set_time_limit(120s)
  compare_with_model(depth: 4, build: [sketch])
}

test "several patterns together need what a plain model says" (
  build: Sketches,
  restart: Sketches,
  ignore: Sketches,
  reload: Sketches,
) {
  set_time_limit(120s)
  compare_with_model(depth: 3, build: build, restart: restart, reload: reload, ignore: ignore)
}

// Names have these in them, and to a pattern they're nothing special or else part of a set.
table Scrap | text: Str {
  letter    | "a"
  capital   | "A"
  accented  | "é"
  dash      | "-"
  dots      | "..."
  bang      | "!"
  colons    | ":digit:"
  equals    | "="
  opening   | "["
  closing   | "]"
  set       | "[id]"
  slash     | "/"
}

test "a path with no wildcard, brace or backslash is refused, or covers the file that it names" (
  scraps: List<Scrap>,
) {
  path = scraps.map(scrap => copy scrap.text).join("").trim_suffix("/")
  option = each(Option.all)
  expect is_obeyed(option, path, path) != false
  expect is_obeyed(option, "./{path}/", "{path}/file") != false
}

// Each set has a letter that it stands for, and one that it doesn't.
table Group | text: Str     | member: Str | other: Str {
  letters   | "[id]"        | "i"         | "x"
  range     | "[a-c]"       | "b"         | "-"
  negated   | "[!x]"        | "y"         | "x"
  class     | "[[:digit:]]" | "7"         | "d"
  symbol    | "[[.a.]]"     | "a"         | "."
  opening   | "[[a]"        | "["         | "x"
  closing   | "[]a]"        | "]"         | "x"
  wildcards | "[*?]"        | "?"         | "x"
  choices   | `[{a,b}]`     | ","         | "x"
}

type Reading = as_written | member | other
type Readings = List<(Group, Reading, Bool)> where 1 <= it.size <= 40

test "each set matches its letters or itself, whatever the others do, and nothing else" (
  readings: Readings,
) {
  var pattern = "", path = ""
  for (set, reading, is_new_name) in readings {
    start = if is_new_name { "/_" } else { "_" }
    pattern += start + set.text
    path += start + match reading {
      :as_written => set.text
      :member => set.member
      :other => set.other
    }
  }

  expected = readings.all(((_, reading, _)) => reading is not :other)
  expect is_obeyed(each(Option.all), "a{pattern}", "a{path}") == expected
}

fn covers_file(pattern: Text, file: Text) -> Bool? { is_obeyed(:restart_on, pattern, file) }

test covers_file {
  "[id]", "src/[id]/a"                       => true
  "./[id]", "src/[id]/a"                     => false
  "[id]/a", "src/[id]/a"                     => false
  `{[id],lib/a}`, "src/[id]"                 => true
  "[id]/", "[id]"                            => false
  "**/[id]/**/*.[ch]", "a/b/[id]/c/d.h"      => true
  "[id].[jt]s", "[id].ts"                    => true
  "[*]", "[id]"                              => false
  `\[id]`, "i"                               => false
  "?", "[id]"                                => false
  "[a]".repeat(300), "[a]".repeat(300)       => true
  "[a]".repeat(300), "[a]".repeat(299) + "b" => false
}

table Token | text: Str | plain: Str {
  letter    | "a"       | "a"
  star      | "*"       | "*"
  stars     | "**"      | "**"
  any_one   | "?"       | "?"
  slash     | "/"       | "/"
  set       | "[ab]"    | `{[ab],\[ab\]}`
}

type Tokens = List<Token> where it.size <= 7

test "among wildcards, a set is the same as a choice of itself and its escaped text" (
  tokens: Tokens,
) {
  set_time_limit(120s)
  (pattern, plain) =
    (tokens.map(token => copy token.text).join(""), tokens.map(token => copy token.plain).join(""))
  patterns = Patterns.read(Options { build_on: ["./{pattern}"] }) catch _ { return }
  if pattern.ends_with("/") or pattern.is_empty() { return }
  model = glob.Pattern.read("./{plain}", glob.Options {})
  names: List<Text> = ["a", "[ab]", "a[ab]", "[ab]b", "[ab][ab]"]
  pairs = names.flat_map(top => names.map(name => "{top}/{name}"))
  for path in names + pairs + pairs.flat_map(top => names.map(name => "{top}/{name}")) {
    expect (path, patterns.build[0].matches(path)) == (path, model.matches(path))
  }
}
