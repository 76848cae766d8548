// Stories of saves, requests and mishaps for the scenes to play, and what a request may get in one.
// This follows NOTES.md, and uses none of the program's code.
import unix
import ./fake_browser { Load }
import ./fake_project

pub type Event =
  | save_source
  | save_mistake
  | save_page
  | save_crashing_page
  | kill_server
  | request
  | slow_request

pub fn Event.without_mishap(self) -> Event {
  match self {
    :save_source | :save_mistake => :save_source
    :save_page | :save_crashing_page => :save_page
    :request | :kill_server => :request
    :slow_request => :slow_request
  }
}

// The milliseconds since the step before.
pub type Gap = Int where 0 <= it <= 4000
pub type Steps = List<(Gap, Event)> where it.size <= 12

// A short --hold is less than a build takes, and a short --drain is less than a slow request does.
pub table Patience | hold: Duration | drain: Duration {
  long             | 2m             | 10s
  short            | 1500ms         | 1s
}

pub table Stop | signal: unix.SignalKind | exit_code: Int {
  ctrl_c       | :int                    | 130
  terminate    | :term                   | 143
  hang_up      | :hup                    | 129
}

pub data Story {
  steps: Steps,
  hold: Patience = :long,
  drain: Patience = :long,
  ignores_sigterm: Bool = false,
  skips_unchanged: Bool = false,
  stop: Stop = :ctrl_c,
  // When the signal comes, after the last step. With none, it waits until all is quiet.
  stop_gap: Gap? = none,
}

pub fn Story.options(self) -> Text {
  skipping = if @skips_unchanged { " --skip-unchanged" } else { "" }
  "--hold {@hold.hold} --drain {@drain.drain}{skipping}"
}

pub fn Story.time_of(self, step: Int) -> Duration {
  Duration.from_ms(@steps[..step + 1].sum(((gap, _)) => gap))
}

pub fn Story.stop_time(self) -> Duration? {
  @time_of(@steps.size - 1) + Duration.from_ms(try @stop_gap)
}

fn Story.times_of(self, events: [Event]) -> List<Duration> {
  List
    .filled_by(@steps.size, step => step)
    .filter(step => events.has(@steps[step].1))
    .map(step => @time_of(step))
}

// A request and its reply. Each save holds a higher number than the last, as in "source#3", and
// `saved` is what the files held when the request was sent.
pub data Visit { saved: Text, sent: Duration, answered: Duration, reply: Text }

fn version(text: Str, file: Str) -> Int? {
  rest = try text.cut_text("{file}#").1
  rest[..rest.skip(0, ascii_set_where(byte => byte.is_digit()))].to_int()
}

fn Visit.has_save_of(self, file: Str) -> Bool {
  version(@reply, file) is some(got) and version(@saved, file) is some(saved) and got >= saved
}

fn Visit.got(self, status: Int, text: Str = "") -> Bool {
  @reply.starts_with("HTTP/1.1 {status} ") and @reply.contains(text)
}

// The simulated machine takes a little time for each call.
const slack = 50ms

pub fn Story.check(self, step: Int, visit: Visit) {
  if @is_calm() { @check_when_calm(step, visit) }
  Visit { sent, answered, reply, .. } = visit
  took = answered - sent

  // A request that comes together with the signal may never be read, and so never be parked.
  if reply.is_empty() and @stop_time() is some(stop) and stop - sent < slack { return }
  expect reply.count("HTTP/1.1") == 1
  expect took <= @hold.hold + fake_project.slow_request_time + slack

  was_killed = @times_of([:kill_server]).any(time => sent - slack <= time <= answered)
  if visit.got(200) or visit.got(502, "no such table") {
    expect visit.has_save_of("source") and visit.has_save_of("page")
  } else if visit.got(500, "The build failed") {
    expect visit.has_save_of("source")
  } else if visit.got(502, "The server stopped") {
    expect was_killed
  } else if visit.got(502, "respond") {
    expect was_killed or @retirements().any(time => sent <= time <= answered - @drain.drain)
  } else if visit.got(503, "Shutting down") {
    expect @stop_time() is some(stop) and stop <= answered <= stop + slack
  } else {
    expect visit.got(504) and @hold is :short and @hold.hold <= took <= @hold.hold + slack
  }
}

fn Story.is_calm(self) -> Bool {
  @steps.all(((_, event)) => event == event.without_mishap())
    and @hold is :long
    and @drain is :long
    and @stop_gap is none
}

// With nothing going wrong, a request gets the server, with the saves of all the earlier steps.
fn Story.check_when_calm(self, step: Int, visit: Visit) {
  expect visit.got(200)
  for (file, save) in [("source", Event.save_source), ("page", :save_page)] {
    last_save = @steps[..step].find_last_where(((_, event)) => event == save)
    expect version(visit.reply, file) is some(got) and got >= (last_save.map(at => at + 1) else 0)
  }
}

// Returns the times at which a server may have been told to finish.
fn Story.retirements(self) -> List<Duration> {
  var times = @times_of([:save_source, :save_mistake, :save_page, :save_crashing_page])
  if @stop_time() is some(stop) { times.push(stop) }
  times
}

// Checks each loading of a page that stayed open until all was quiet, when the files held `saved`.
pub fn Story.check_page(self, loads: [Load], saved: Text, style_saves: [Duration]) {
  saves = @retirements() + style_saves
  timeouts = loads.count(load => load.status() == 504)
  expect loads.size <= 1 + saves.size + timeouts

  // A page from the server is only loaded again for something that it lacks.
  for at in 1..loads.size {
    (earlier, later) = (loads[at - 1], loads[at])
    if earlier.status() == 200 and earlier.shown() == later.shown() {
      expect style_saves.any(time => earlier.asked - slack <= time <= later.asked)
    }
  }

  last = loads[loads.size - 1]
  visit = Visit { saved, sent: last.asked, answered: last.answered, reply: last.reply }
  if last.status() == 200 { expect style_saves.all(time => time <= last.answered) }
  if @times_of([:kill_server]).any(time => last.asked - slack <= time <= last.answered) {
    // Its request may have met the server's end, and only a later save would reload it.
    expect @retirements().all(time => time <= last.answered)
  } else {
    visit.check_when_quiet()
  }
}

// Once all is quiet, there's only one right answer, whatever went wrong before.
pub fn Visit.check_when_quiet(self) {
  if @saved.contains("mistake") {
    expect @got(500, "The build failed") and @has_save_of("source")
  } else if @saved.contains("crash") {
    expect @got(502, @saved)
  } else {
    expect @got(200, @saved)
  }
}
