test "a compiler's messages are shown as text, without their colors" {
  output = "\u{1b}[1;31merror\u{1b}[0m\u{1b}[K: no <script> & no é"
  response = explain(:build_failed("exit code 2", output)).encode(has_body: true)
  (head, some(html)) = response.cut_text("\r\n\r\n") else panic("a response has a blank line")
  expect head.starts_with("HTTP/1.1 500 ") and head.contains("Content-Length: {html.size}\r\n")
  expect html.contains("<pre>error: no &lt;script&gt; &amp; no é</pre>")
}

test "any output can be shown" (output: Text) {
  expect explain(:server_ended("signal 9", output)).encode(has_body: true).ends_with("</pre>\n")
}

expect shutting_down().encode(has_body: false).ends_with("Connection: close\r\n\r\n")
