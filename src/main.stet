// requisition FOLDER [--catalog FILE]
//
// A form that turns household counts into an order of kits and cartons. The request is saved in
// FOLDER as it changes.
import cli
import io
import screen_io { ScreenIo }
import system
import terminal
import time { Date }
import zone
import extra/term_ui as ui
import ./app { App, Written }
import ./catalog { Catalog }
import ./plan { Plan }
import ./request { Request }
import ./requisition
import ./storage { Storage, request_file, requisition_file }
import ./view
import ./writing

// Fills in a request for relief supplies, and keeps it in FOLDER with its requisition.
data Options {
  folder: cli.File,
  catalog: cli.File?,  // the agency's planning table and warehouse stock, in place of the sample
}

Options is cli.Cli { folder as "FOLDER" }

// How long the program has to finish after a signal such as SIGTERM.
const time_to_stop = 5s
const retry_interval = 2s

// No requisition is written that leaves out stock that the officer entered.
claim before write_requisition(state) {
  every supply in state.app.plan.request.supplies {
    any need in state.app.plan.needs { need.item.name == supply.item }
  }
}

// Nor is one written unless the catalog's file has just been read again, and found the same.
claim before write_requisition(state) inside write_or_refuse {
  if state.catalog_file is some(file) {
    any io.read(path, _) returned found { path == file.path and found == file.contents }
  }
}

claim never uses Storage.write_requisition except [write_requisition]

// So what `Storage.save` claims holds for every save.
claim never uses files except [files.read, lock_folder, Storage.save, Storage.write_requisition]

type Failure { message: LogLine }
type State { app: App, storage: Storage, catalog_file: CatalogFile? }

// The catalog that --catalog names. It has no `file` if it came from a pipe, which can only be read
// once.
type NamedCatalog { catalog: Catalog, file: CatalogFile? }

// What the catalog's file held when the form opened.
type CatalogFile { path: Path, contents: List<u8> }

fn read_catalog(named: cli.File?) -> NamedCatalog? {
  path = try named?.path()
  {
    is_stream = io.stat(path) is some(stat) and stat.kind is not :file
    contents = io.read(path)
    file: CatalogFile? = if is_stream { none } else { CatalogFile { path, contents } }
    NamedCatalog { catalog: Catalog.from_json(contents), file }
  } catch e {
    fail Failure { message: "can't use the catalog: {e}" }
  }
}

fn CatalogFile.is_unchanged(self) -> Bool {
  // Reading a pipe that has taken the file's place could wait forever.
  (io.stat(@path)?.kind == :file and io.read(@path) == @contents) catch _ { false }
}

fn today() -> Date {
  local = zone.local(system.time_zone()) catch e {
    fail Failure { message: "can't tell today's date: {e}" }
  }

  local.to_local(Clock.now()).date
}

// Two forms on one folder would save over each other's entries.
fn lock_folder(folder: Path) -> io.Lock {
  {
    io.make_folders(folder)
    io.lock("{folder}/", 0s)
  } catch e {
    if e.reason is :busy {
      fail Failure { message: "that request is open in another form" }
    }

    fail Failure { message: "can't use the folder: {e}" }
  }
}

// Naming a catalog is a deliberate choice, so its agency becomes the request's. Naming none may be
// an oversight.
fn choose_catalog(named: NamedCatalog?, edit request: Request) -> Catalog {
  if named is some(NamedCatalog { catalog, .. }) {
    request.agency = catalog.agency
    return catalog
  }

  agency = request.agency else return Catalog.sample()
  fail Failure {
    message: "this request uses the catalog of {system.unquoted_line(agency)}. Name it with --catalog FILE.",
  }
}

fn open_request(folder: Path, named: NamedCatalog?) -> State {
  storage = Storage.open(folder) catch e {
    fail Failure { message: "can't read {request_file}: {e}" }
  }

  var request = copy storage.saved else Request { first_day: today() }
  catalog = choose_catalog(named, edit request)
  plan = Plan(catalog, request) catch refusal {
    fail Failure { message: "can't use {request_file}: {system.unquoted_line(refusal.message())}" }
  }

  written = read_written(storage) catch e {
    fail Failure { message: "can't read {requisition_file}: {e}" }
  }

  State { app: App { plan, written }, storage, catalog_file: named?.file }
}

fn read_written(storage: Storage) -> Written {
  if storage.read_requisition() is some(text) { :known(text) } else { :nothing }
}

fn look_at_requisition(edit state: State) {
  state.app.written = read_written(state.storage) catch _ { :unknown }
}

fn save(edit state: State) {
  state.app.save_failure = none
  state.storage.save(state.app.plan.request) catch failure { state.app.save_failure = failure }
}

// After a failure the officer can go on typing, and the save is tried again.
fn autosave(edit state: State) {
  is_due = if state.app.save_failure is none {
    state.storage.saved != state.app.plan.request
  } else {
    ui.every("retry", retry_interval)
  }

  if is_due { save(edit state) }
}

fn write_or_refuse(edit state: State) {
  // Saving is how the form finds out that request.json is no longer its own.
  save(edit state)
  has_catalog_changed = state.catalog_file is some(file) and not file.is_unchanged()
  if writing.refusal(state.app, has_catalog_changed) is some(reason) {
    state.app.writing = :failed(reason)
  } else {
    write_requisition(edit state)
  }
}

fn write_requisition(edit state: State) {
  // After a write, the form only vouches for the file if that write succeeded.
  claim state.app.written is :unknown
    or any Storage.write_requisition(_, text) returned _ { state.app.written == :known(text) }

  text = requisition.text(state.app.plan)
  state.storage.write_requisition(text) catch e {
    // A write that fails may still have replaced the file.
    state.app.written = :unknown
    state.app.writing = :failed("{e.unquoted()}")
    return
  }

  state.app.written = :known(text)
  state.app.writing = :idle
}

// Takes over the terminal, runs the view until it ends, and then puts the terminal back.
fn run_on_screen(edit state: State) -> ui.Ending {
  options = ui.Options { theme: view.theme }
  (ending, received) = terminal.full_screen(time_to_stop, screen => with ScreenIo = screen.io() {
    ui.run(edit state, options, (edit draft, edit provider) => with ui.View = edit provider {
      earlier_page = draft.app.page
      view.show(edit draft.app)
      autosave(edit draft)
      if draft.app.page is :requisition and earlier_page is not :requisition {
        look_at_requisition(edit draft)
      }

      if draft.app.writing is :asked { write_or_refuse(edit draft) }
    })
  }) catch e {
    fail Failure { message: "can't use the terminal: {e}" }
  }

  // If a signal stopped the program, it exits by that signal once main has returned.
  if received is some(signal) { Signals.exit_with_signal(signal) }
  ending
}

fn save_or_print(edit state: State) {
  claim if succeeds {
    state.storage.saved == old state.app.plan.request
  } else {
    any Console.print(text) returned _ { text == (old state.app.plan.request).to_json() }
  }

  save(edit state)
  failure = state.app.save_failure else return
  Console.print(state.app.plan.request.to_json())
  fail Failure {
    message: "can't save the request, so it's printed above: {system.unquoted_line(failure.reason())}",
  }
}

fn log_closing_messages(edit state: State) {
  look_at_requisition(edit state)
  for message in writing.closing_messages(state.app) {
    Log.line("requisition: {system.unquoted_line(message)}")
  }
}

fn run(options: Options) -> ui.Ending {
  claim after run_on_screen returned _ { save_or_print called }

  // With no catalog named, the form only opens a request that remembers no agency. With one, it
  // plans from that catalog, and the request has its agency.
  claim before run_on_screen(opened) {
    if options.catalog is none {
      any Storage.open(_) returned found { found.saved?.agency is none }
        and opened.app.plan.request.agency is none
    } else {
      any Catalog.from_json(_) returned named { identical(opened.app.plan.catalog, named) }
        and Catalog.sample never called
        and opened.app.plan.request.agency == opened.app.plan.catalog.agency
    }
  }

  named_catalog = read_catalog(options.catalog)
  _lock = lock_folder(options.folder.path())
  var state = open_request(options.folder.path(), named_catalog)
  ending = run_on_screen(edit state)
  save_or_print(edit state)
  log_closing_messages(edit state)
  ending
}

fn main() -> u8 {
  options = cli.read<Options>("requisition") catch e { return cli.report(e) }
  ending = run(options) catch failure { return io.report(1, "requisition: {failure.message}") }
  match ending {
    :quit => 0
    :interrupted => 130  // as a shell reports Ctrl-C
  }
}
