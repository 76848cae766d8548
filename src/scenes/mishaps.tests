// Plays drawn stories of saves, requests and mishaps. support/stories.tests judges them.
import tasks
import server/scenarios { HostProcess, read_file, wait, write_bytes_until, write_file }
import ../main { in_project }
import ./support/command { after, launch, running_commands, style_options }
import ./support/fake_browser { keep_open }
import ./support/stories { Story, Visit }

with scenarios

// Plays a scene as soon as the command is listening, with the story's files and options.
fn in_story(story: Story, more_options: Str = "", scene: fn(HostProcess, MonotonicTime)) {
  in_project(() => {
    write_file("main.c", "source#0")
    write_file("page.html", "page#0")
    if story.ignores_sigterm { write_file("stubborn", "") }
    process = launch("{more_options} {story.options()}")
    scene(process, Clock.monotonic())
  })
}

fn saved_now() -> Text {
  "{read_file("main.c") else ""} {read_file("page.html") else ""}"
}

fn visit(connection: Str, path: Str, began: MonotonicTime) -> Visit {
  saved = saved_now()
  sent = Clock.monotonic() - began
  reply =
    write_bytes_until(connection, "GET {path} HTTP/1.1\r\n\r\n", 5m, sofar => sofar.is_closed())
  Visit { saved, sent, answered: Clock.monotonic() - began, reply: reply.bytes().utf8_lossy() }
}

fn visit_when_quiet(began: MonotonicTime) {
  after(1m, () => visit("last tab", "/", began)).check_when_quiet()
}

fn play_step(story: Story, step: Int, began: MonotonicTime) {
  number = step + 1
  match story.steps[step].1 {
    :save_source => write_file("main.c", "source#{number}")
    :save_mistake => write_file("main.c", "mistake source#{number}")
    :save_page => write_file("page.html", "page#{number}")
    :save_crashing_page => write_file("page.html", "crash page#{number}")
    :kill_server => for command in running_commands() {
      if command.words().has("serve") { command.signal(:kill) }
    }
    :request => story.check(step, visit("tab {step}", "/", began))
    :slow_request => story.check(step, visit("tab {step}", "/slow", began))
  }
}

fn play_steps(story: Story, began: MonotonicTime) {
  tasks.each_index(story.steps.size, step => {
    wait(story.time_of(step))
    play_step(story, step, began)
  })
}

fn play(story: Story) {
  in_story(story, scene: (process, began) => {
    _ = tasks.all(
      () => play_steps(story, began),
      () => if story.stop_time() is some(time) {
        after(time, () => process.signal(story.stop.signal))
      },
    )

    if story.stop_gap is none {
      visit_when_quiet(began)
      process.signal(story.stop.signal)
    }

    expect process.wait_for_exit(story.drain.drain + 4s) == story.stop.exit_code
    expect running_commands().is_empty()
  })
}

fn play_with_tabs(story: Story, style_saves: [Duration]) {
  in_story(story, style_options, (_, began) => {
    (tabs, _, _) = tasks.all(
      () => tasks.map(["/", "/slow"], path => keep_open("open {path}", 3m, path)),
      () => tasks.map(style_saves, time => after(time, () => write_file("a.css", "{time}"))),
      () => {
        play_steps(story, began)
        visit_when_quiet(began)
      },
    )
    for loads in tabs { story.check_page(loads, saved_now(), style_saves) }
  })
}

test "however saves and requests overlap, a request gets one response, with every earlier save" (
  steps: stories.Steps,
) {
  set_time_limit(120s)
  play(Story { steps: steps.map(((gap, event)) => (gap, event.without_mishap())) })
}

test "a person who saves once in each of four builds isn't taken for a build that triggers itself" {
  steps: stories.Steps = [
    (20, :save_source),
    (20, :save_source),
    (2052, :request),
    (20, :save_source),
    (1891, :save_source),
    (3999, :save_source),
  ]
  play(Story { steps })
}

test "through any mishaps, each request gets one fair response, and nothing is left running" (
  story: Story,
) {
  set_time_limit(120s)
  play(story)
}

type StyleTime = Int where 0 <= it <= 20_000
type StyleTimes = List<StyleTime> where it.size <= 4

test "through any mishaps, an open page ends up with the last save, and has no needless reload" (
  story: Story,
  style_times: StyleTimes,
) {
  set_time_limit(120s)
  play_with_tabs(Story { ..story, stop_gap: none }, style_times.map(ms => Duration.from_ms(ms)))
}
