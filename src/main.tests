// Runs the real main on a simulated machine. Only the command line is tested here. Each other
// subject has a file in scenes/, and what those share is in scenes/support/.
import server/scenarios { run_command, start_command }
import ./scenes/support/command { count_lines }
import ./scenes/support/fake_project

with scenarios

pub fn in_project(scene: fn()) {
  scenarios.run(
    main,
    autostart: false,
    files: [("main.c", "v1"), ("page.html", "p1")],
    other_programs: _ => fake_project.shell(),
    scene,
  )
}

test "a command line that makes no sense is refused" {
  in_project(() => {
    (arguments, message) = each(
      ("--run serve", "say what to watch"),
      ("--run ./app --live --ignore *.log", "--reload-on"),
      ("--run ./app --restart-on *.py --reload-on *.css", "--reload-on needs --live"),
      ("--run serve --build-on *.c", "--build-on needs --build"),
      ("--run ./app --skip-unchanged", "--restart-on"),
      ("--run ./app --skip-unchanged --reload-on *.css", "--reload-on needs --live"),
      ("--run ./app --skip-unchanged --build-on *.c", "--build-on needs --build"),
      ("--run serve --restart-on !x", "!x"),
      ("--restart-on *.py", "--run"),
      ("--run ./app --restart-on *.py --port 3000", "--server-port"),
      ("--run ./app --restart-on *.py --drain 0s", "--drain"),
      ("--run ./app --restart-on *.py --probe health", "--probe"),
      ("--run serve --restart-on *.py --port 3000", "have to differ"),
      ("--run serve --restart-on *.py --port 0", "can't be 0"),
      ("--run serve --restart-on *.py --probe health", "has to be a path"),
    )
    result = run_command(arguments)
    expect result.exit_code == 2 and result.stderr.contains(message)
  })
}

test "a pattern that isn't a plain path in the working folder is refused before anything starts" {
  in_project(() => {
    (options, message) = each(
      ("--build make --build-on /project/src", `"/project/src": it begins with /`),
      ("--build make --build-on *.c --build-on ../shared", `"../shared": it has .. as a part`),
      ("--restart-on ''", "it's empty"),
      ("--restart-on templates//*.html", `"templates//*.html": it has a doubled slash`),
      ("--build make --build-on . --ignore src/./gen", `"src/./gen": it has . as a part`),
      ("--restart-on ~/project/src", `"~/project/src": it begins with ~`),
      ("--build make --build-on *.c --build-on ~", `"~": it begins with ~`),
      (`--build make --build-on {src,~/lib}`, `"{src,~/lib}" expands to "~/lib": it begins with ~`),
      ("--restart-on ./~ --ignore *~ --ignore ~/.cache/", `"~/.cache/": it begins with ~`),
      (
        "--skip-unchanged --restart-on *.ini --restart-on ../conf",
        `"../conf": it has .. as a part`,
      ),
      ("--live --reload-on ../static", `"../static": it has .. as a part`),
      (
        `--live --reload-on *.css --reload-on {img,~/theme}`,
        `"{img,~/theme}" expands to "~/theme"`,
      ),
      (
        `--live --reload-on ../css --restart-on *.py --ignore src/{,gen}/*.c`,
        `"../css": it has .. as a part`,
      ),
      ("--restart-on app/[id]/../page.tsx", `"app/[id]/../page.tsx": it has .. as a part`),
      ("--build make --build-on *.[ch] --build-on /app/[id]", `"/app/[id]": it begins with /`),
      (
        "--restart-on app/[[...slug]] --ignore app/[id]//cache",
        `"app/[id]//cache": it has a doubled slash`,
      ),
      (`--live --reload-on {app/[id],~/[id]}`, `"{app/[id],~/[id]}" expands to "~/[id]"`),
    )
    process = start_command("--run ./app {options}")
    expect process.wait_for_exit(1s) == 2 and process.stdout() == ""
    expect process.stderr().contains(message) and process.stderr().lines().size == 1
    expect count_lines("builds.log") == 0 and count_lines("starts.log") == 0
  })
}
