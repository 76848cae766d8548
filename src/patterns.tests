fn need_of(path: Str) -> Need {
  patterns = Patterns.read(
    ["*.\{c,h}", "/Makefile"],
    ["templates", "config/*.toml"],
    ["out/", "*_gen.c", "./app.c"],
  )
  patterns.need(path)
}

test need_of {
  "main.c"               => :build
  "src/deep/list.h"      => :build
  "Makefile"             => :build
  "docs/Makefile"        => :nothing
  "templates/a/home.txt" => :restart
  "templates/helper.c"   => :build
  "config/dev.toml"      => :restart
  "config/old/dev.toml"  => :nothing
  "README.md"            => :nothing
  "out/main.c"           => :nothing
  "outer/main.c"         => :build
  "src/parser_gen.c"     => :nothing
  "app.c"                => :nothing
  "src/app.c"            => :build
  ".git/hooks/x.c"       => :nothing
  "src/.#main.c"         => :nothing
  "templates/.home.swp"  => :nothing
  "templates/home.txt~"  => :nothing
}

expect Patterns.read(["*.c"], ["!x"], []) fails BadPattern { pattern: "!x", .. }
