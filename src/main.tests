// Lets the tests in form_tests/ run the real main on a simulated machine, with its files.
import extra/tui
import server/scenarios { HostProcess, becomes_true, read_file, start_command, write_file }
import ./fixtures { delta_json, single_spaced }

// Command lines, for the folder "camp".
pub const with_sample = "camp"
pub const with_delta = "camp --catalog delta.json"

pub const changed_outside = "Not saved: request.json was changed outside this form"
pub const catalog_changed = "Not written: the catalog has changed, so quit and reopen."

pub fn on_machine(scene: fn()) { scenarios.run(main, autostart: false, scene) }

pub fn write_catalogs() {
  write_file("delta.json", delta_json)
  write_file("river.json", delta_json.replace("Delta Aid", "River Aid"))
}

pub fn open_form(arguments: Str = with_sample) -> HostProcess {
  form = start_command(arguments, has_terminal: true)
  press(form, "", "Relief Supply Requisition")
  form
}

// Puts the request in the folder and the catalogs beside it, and opens the form.
pub fn open_saved(request: Request, arguments: Str = with_delta) -> HostProcess {
  write_catalogs()
  write_file("camp/request.json", request.to_json())
  open_form(arguments)
}

// Types the keys, and waits for the screen to show the text.
pub fn press(form: HostProcess, keys: Str, expected: Str) {
  form.type_text(keys)
  expect becomes_true(5s, () => screen(form).contains(expected))
}

// The keys that add `group_of_hundred(name)`, from any page.
pub fn add_group(name: Str) -> Text { "1a{name}\r100\r5\r" }

pub fn wait_for_retries(count: Int) { scenarios.wait(retry_interval * count) }

pub fn quit(form: HostProcess) {
  form.type_text("q")
  expect form.wait_for_exit(5s) == 0
}

pub fn screen(form: HostProcess) -> Text {
  var pane = tui.Pane.new(80, 24, 0)
  _ = pane.push(form.terminal_output().bytes)
  pane.frame(0).text()
}

pub fn screen_words(form: HostProcess) -> Text { single_spaced(screen(form)) }

pub fn pages_that_offer_w(form: HostProcess) -> Int {
  var count = 0
  for page in app.Page.all {
    form.type_text("{page.key}")
    scenarios.wait(1s)
    if screen(form).contains("w write") or screen(form).contains("Press w") { count += 1 }
  }

  count
}

pub fn printed(form: HostProcess, text: Str) -> Bool {
  form.terminal_output().replace("\r\n", "\n").contains(text)
}

pub fn saved_request() -> Request {
  Request.from_json(read_file("camp/request.json") else panic("no request was saved"))
}

pub fn requisition_words() -> Text {
  single_spaced(read_file("camp/requisition.txt") else panic("none was written"))
}
