// The responses that the proxy gives in place of the server's.
import markup
import ./gate { Problem }

pub type Page { status: Str, title: Str, advice: Text, output: Text = "" }

pub fn explain(problem: Problem) -> Page {
  match problem {
    :build_failed(ending, output) => Page {
      status: "500 Internal Server Error",
      title: "The build failed",
      advice: "It ended with {ending}. Save a fix, and reload.",
      output,
    }
    :server_ended(ending, output) => Page {
      status: "502 Bad Gateway",
      title: "The server stopped",
      advice: "It ended with {ending}. Reload to start it again.",
      output,
    }
    :port_taken(port) => Page {
      status: "502 Bad Gateway",
      title: "The server's port is taken",
      advice: "Another program is listening on port {port}. Stop it, and reload.",
    }
    :builds_never_end(paths) => Page {
      status: "500 Internal Server Error",
      title: "Files keep changing during the build",
      advice: "If the build writes them, list them with --ignore. Otherwise, reload to build again.",
      output: paths.join("\n"),
    }
  }
}

pub fn timed_out(hold: Duration) -> Page {
  Page {
    status: "504 Gateway Timeout",
    title: "The new version isn't ready yet",
    advice: "This request was held for {hold}. See the terminal for why, or reload to wait again.",
  }
}

pub fn shutting_down() -> Page {
  Page {
    status: "503 Service Unavailable",
    title: "Shutting down",
    advice: "rebuild was stopped before the new version was ready.",
  }
}

pub fn no_response() -> Page {
  Page {
    status: "502 Bad Gateway",
    title: "The server didn't respond",
    advice: "It was stopped, closed the connection or sent something that isn't HTTP.",
  }
}

pub fn bad_request() -> Page {
  Page {
    status: "400 Bad Request",
    title: "Bad request",
    advice: "This isn't a valid HTTP/1.1 request, or its headers are too large.",
  }
}

pub fn not_found() -> Page {
  Page {
    status: "404 Not Found",
    title: "Not found",
    advice: "The paths under /.rebuild/ are rebuild's own.",
  }
}

// Returns the page's gist, for the terminal.
pub fn Page.summary(self) -> Text { "{@title}. {@advice}" }

const style: Html = embed "style.html"

// Without this, a browser follows each reload with a request for an icon, and so asks for yet
// another try at a server that has stopped.
const no_icon: Html = `<link rel="icon" href="data:,">`

// Returns the whole response. One to a HEAD request has no body.
pub fn Page.encode(self, has_body: Bool, script: Text? = none) -> Text {
  icon: Html = if script is none { "" } else { no_icon }
  html: Html = """
    <!doctype html>
    <meta charset="utf-8">
    <meta name="viewport" content="width=device-width">
    <title>{@title}</title>{icon}
    {style}
    <h1>{@title}</h1>
    <p>{@advice}</p>
    <pre>{without_colors(@output)}</pre>

    """
  respond(@status, "text/html", html.text() + (script else ""), has_body)
}

pub fn respond(status: Str, media_type: Str, body: Str, has_body: Bool) -> Text {
  head = [
    "HTTP/1.1 {status}",
    "Content-Type: {media_type}; charset=utf-8",
    "Content-Length: {body.size}",
    "Cache-Control: no-store",
    "Connection: close",
  ]
  "{head.join("\r\n")}\r\n\r\n{if has_body { body } else { "" }}"
}

const color_parameters = ascii_set("0123456789;:?")

// Removes the escape sequences with which compilers color their messages.
fn without_colors(output: Str) -> Text {
  var plain = ""
  for index, piece in output.split_text("\u{1b}[").list() {
    end = piece.skip(0, color_parameters)
    has_sequence = index > 0 and piece.get(end) is some(letter) and letter.is_letter()
    plain.add(if has_sequence { piece[end + 1..] } else { piece })
  }

  plain
}
