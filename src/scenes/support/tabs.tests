// Keeps pages open in the scenes, and counts what saves cost while one is.
import tasks
import server/scenarios { HostProcess, write_file }
import ../../main { in_project }
import ./command { after, launch_until_ready, work_during }
import ./fake_browser { Load, keep_open }

// Plays a scene that begins a second after the tabs were opened, and returns each tab's loads.
pub fn with_tabs(count: Int, time: Duration = 1m, scene: fn()) -> List<List<Load>> {
  tasks.all(() => after(1s, scene), () => tasks.map_index(count, n => keep_open("tab {n}", time))).1
}

pub fn shown(loads: [Load]) -> List<Text> { loads.map(load => load.shown()) }
pub fn statuses_of(loads: [Load]) -> List<Int> { loads.map(load => load.status()) }

// What some saves led to. `skips` counts the terminal's lines about unchanged files.
pub data Cost { builds: Int = 0, starts: Int = 0, reloads: Int = 0, skips: Int = 0 }

pub const a_skip = Cost { skips: 1 }
pub const a_reload = Cost { reloads: 1 }
pub const a_restart = Cost { starts: 1, reloads: 1 }
pub const a_build = Cost { builds: 1, starts: 1, reloads: 1 }

pub table Watched | path: Str   | cost: Cost {
  style           | "a.css"     | a_reload
  page            | "page.html" | a_restart
  source          | "main.c"    | a_build
}

// Plays a scene once the server is ready, with a file of each kind.
pub fn while_skipping(options: Str = "--skip-unchanged", scene: fn(HostProcess)) {
  in_project(() => {
    for path in ["conf.ini", "a.css"] { write_file(path, "v1") }
    scene(launch_until_ready("--live --restart-on *.ini --reload-on *.css {options}"))
  })
}

// Makes the saves while a page is open, and waits until all is quiet.
pub fn cost_of(process: HostProcess, saves: fn()) -> Cost {
  earlier_skips = process.stderr().count("is unchanged")
  var loads = List<Load>()
  (builds, starts) = work_during(() => {
    loads = tasks.all(() => after(1s, saves), () => keep_open("tab {Clock.now()}", 20s)).1
  })

  skips = process.stderr().count("is unchanged") - earlier_skips
  Cost { builds, starts, reloads: loads.size - 1, skips }
}
