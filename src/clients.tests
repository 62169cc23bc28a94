// Talks to the server that a test in main.tests runs.
import server/scenarios { power_loss, start, write_bytes }
import ./audits

// These are two auditors' tokens.
pub const ann = "ann-0123456789abcdef"
pub const bo = "bo-0123456789abcdefg"

// Sends lines on the named connection, which stays open. Returns the replies, if there were any.
pub fn send(connection: Str, lines: Str) -> Text {
  write_bytes(connection, "{lines}\n", 10s).bytes().utf8_lossy().trim_end()
}

// Returns whether these lines get just this reply, and then the connection is closed.
pub fn closes_with(connection: Str, lines: Str, expected: Str) -> Bool {
  reply = write_bytes(connection, "{lines}\n", 10s)
  reply.bytes() == "{expected}\n" and reply.is_closed()
}

pub fn greet(connection: Str, token: Str = ann, site_name: Str = "shop") {
  expect send(connection, "HELLO {token} {site_name}") == "OK"
}

// ## A browser helper

// It sends one session of Ann's, named "s".
pub type Helper { site_name: Text, pub readonly restarts: Bool, sent: Int = 0 }

// A test that calls this runs again with a restart after every event.
pub fn Helper.new() -> Helper { Helper.on("shop", each(false, true)) }

pub fn Helper.on(site_name: Str, restarts: Bool) -> Helper {
  helper = Helper { site_name, restarts }
  greet(helper.connection(), ann, site_name)
  helper
}

pub fn Helper.connection(self) -> Text { "{@site_name}-{@sent}" }

pub fn Helper.declare(self, arguments: Str) {
  expect send(@connection(), "DECLARE {arguments}") == "OK"
}

// Takes events such as "LOAD a, Enter faq:close, Tab out", with places as audits.tests writes them.
pub fn Helper.walk(edit self, events: Str) {
  for event in events.split(',') { @send_event(event, @sent + 1, "OK") }
}

// Sends a key press that follows a lost event.
pub fn Helper.press_after_gap(edit self, event: Str) {
  @send_event(event, @sent + 2, "OK unjoined")
}

// Sends a key press that follows an event in the browser.
pub fn Helper.press_in_browser(edit self, event: Str) {
  @send_event(event, @sent + 1, "OK unjoined")
}

fn Helper.send_event(edit self, event: Str, number: Int, reply: Str) {
  [action, place] = event.words().list() else panic("an event is an action and a place")
  start_of_line = match action {
    "LOAD" | "FOCUS" => "{action} s {number}"
    else => "KEY s {number} {action}"
  }

  expect send(@connection(), "{start_of_line} {audits.place(place).text()}") == reply
  if @restarts {
    power_loss()
    start([])
  }

  @sent = number
  greet(@connection(), ann, @site_name)
}

// Returns the lines of a listing, without its heading.
pub fn Helper.ask(self, query: Str) -> List<Text> {
  lines = send(@connection(), query).lines().map(it => copy it)
  expect lines[0] == "OK {lines.size - 1} of {lines.size - 1}"
  lines[1..]
}
