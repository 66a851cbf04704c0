// When `w` is refused, and all that the form says about `w` and the folder's requisition, on page 4
// and on quitting.
import ./app { App }
import ./catalog { Name }
import ./requisition
import ./storage { requisition_file }

// Every reason for refusing `w` is here, and the officer is given the first that applies.
pub fn refusal(app: App, has_catalog_changed: Bool) -> Text? {
  if has_catalog_changed { return "the catalog has changed, so quit and reopen" }

  // The folder may now be another request's.
  if app.save_failure is some(failure) and failure is not :unwritable(_) { return failure.reason() }
  if not app.plan.unknown_items.is_empty() { return unknown_stock(app.plan.unknown_items) }
  if app.plan.request.groups.is_empty() { return "add the households first" }
  none
}

// Names the stock that a requisition would leave out, and says what to do about it.
fn unknown_stock(names: [Name]) -> Text {
  verb = if names.size == 1 { "isn't" } else { "aren't" }
  "there's stock of {names.join(", ")}, which {verb} in the planning table. Edit or delete it on the Stock page"
}

// The catalog is only read again when `w` is pressed. A change that was found then isn't held
// against the next `w`, since the text may have been put back, or the form reopened.
fn foreseen_refusal(app: App) -> Text? { refusal(app, has_catalog_changed: false) }

// While something is known to stand in the way, `w` only says why, so it isn't listed.
pub fn is_offered(app: App) -> Bool { foreseen_refusal(app) is none }

// Returns a sentence, unless the folder's requisition is known to be this plan's or there is none.
fn out_of_date_warning(app: App) -> Text? {
  match app.written {
    :nothing => none
    :known(text) if text == requisition.text(app.plan) => none
    :known(_) => "{requisition_file} is out of date."
    :unknown => "{requisition_file} may be out of date."
  }
}

pub type Tone = prompt | warning | success
pub data Status { tone: Tone, paragraphs: List<Text> }

// What page 4 says below the requisition.
pub fn status(app: App) -> Status {
  match (out_of_date_warning(app), problem(app)) {
    (some(warning), some(why)) => Status { tone: :warning, paragraphs: [warning, why] }
    (none, some(why)) => Status { tone: :warning, paragraphs: [why] }
    (some(warning), none) => Status {
      tone: :warning,
      paragraphs: ["{warning} Press w to replace it with this."],
    }
    (none, none) if app.written is :nothing => Status {
      tone: :prompt,
      paragraphs: ["Press w to write this to {requisition_file}."],
    }
    (none, none) => Status { tone: :success, paragraphs: ["Written to {requisition_file}."] }
  }
}

// Why the last `w` wrote nothing, or else why the next one wouldn't write.
fn problem(app: App) -> Text? {
  if app.writing is :failed(reason) { return "Not written: {reason}." }
  foreseen_refusal(app).map(reason => "This can't be written yet: {reason}.")
}

// What the form says once its screen has closed, a line for each.
pub fn closing_messages(app: App) -> List<Text> {
  var messages = List<Text>()
  if app.writing is :failed(reason) { messages.push("not written: {reason}") }
  if out_of_date_warning(app) is some(warning) {
    advice = if foreseen_refusal(app) is some(reason) {
      "It can't be replaced yet: {reason}."
    } else {
      "Open the form and press w."
    }

    messages.push("{warning} {advice}")
  }

  messages
}
