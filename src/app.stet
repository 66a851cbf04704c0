// The state of the form, and what the officer can do to it. It knows nothing of the screen or
// files.
import ./entry { Entry, Field, Invalid, Subject }
import ./plan { Plan }
import ./request { Refusal, Request }
import ./requisition
import ./storage { SaveFailure }

pub table Page | key: Char | title: Str {
  households   | '1'       | "Households"
  stock        | '2'       | "Stock"
  mixes        | '3'       | "Mixes"
  requisition  | '4'       | "Requisition"
  warehouse    | '5'       | "Warehouse"
  trucks       | '6'       | "Trucks"
}

// The view asks for the requisition to be written, and main does it.
pub type Writing = idle | asked | failed(Text)

// The requisition that the folder held when the form last read or wrote it.
pub type Written = nothing | known(Text) | unknown

type Action = added | edited | deleted | received

// A change that can be undone. `deed` is what the officer did, such as "added the group School".
pub data Step { before: Request, deed: Text }

pub data App {
  plan: Plan,
  page: Page = :households,
  earlier: List<Step> = [],
  // The deed that the latest key took back, if it was an undo.
  undone: Text? = none,
  // The selected row of each table, as it's listed on the screen.
  group_row: Size = 0,
  supply_row: Size = 0,
  pack_row: Size = 0,
  truck_row: Size = 0,
  entry: Entry? = none,
  // Why the open entry was refused.
  complaint: Text = "",
  save_failure: SaveFailure? = none,
  written: Written = :nothing,
  writing: Writing = :idle,
}

pub fn App.open(edit self, subject: Subject) {
  @entry = Entry(subject, @plan.request)
  @complaint.clear()
}

// Puts the open entry into the request. If it's refused it stays open, and this returns the field
// that's at fault, if one is.
pub fn App.submit(edit self) -> Field? {
  claim @plan.has_the_catalog_of(old @plan)

  // An entry is either applied, or left as it was typed.
  claim if old @entry is some(typed) and @entry is none {
    @plan.request == typed.applied_to(old @plan.request, old @plan.catalog)
      and @can_undo_to(old self)
  } else {
    identical(self, App { ..old self, complaint: @complaint })
  }

  entry = @entry else panic("an entry is open")
  action: Action = if entry.subject.name_in(@plan.request) is none { :added } else { :edited }
  @change(entry.applied_to(@plan.request, @plan.catalog), action, entry.subject) catch e {
    match e {
      Invalid(invalid) => {
        @complaint = invalid.message
        return invalid.field
      }
      Refusal(refusal) => {
        @complaint = refusal.message()
        return none
      }
    }
  }

  match entry.subject {
    :details => {}
    :group(row) => @group_row = row
    :supply(row) => @supply_row = row
    :truck(index) => @truck_row = @plan.request.truck_row(index)
  }

  @entry = none
  none
}

spec fn App.can_undo_to(self, before: App) -> Bool {
  if @plan.request == before.plan.request {
    @earlier == before.earlier
  } else {
    @earlier.last() is some(step)
      and step.before == before.plan.request
      and @earlier == before.earlier + [step]
  }
}

fn App.change(edit self, request: Request, action: Action, subject: Subject) {
  if request == @plan.request { return }
  plan = Plan(@plan.catalog, request)
  deed = describe(action, subject, @plan.request, request)
  @earlier.push(Step { before: @plan.request, deed })
  @plan = plan
  @writing = :idle
}

fn describe(action: Action, subject: Subject, before: Request, after: Request) -> Text {
  name = subject.name_in(if action is :added { after } else { before })
    else panic("the row is in that request")
  if action is :edited and subject.name_in(after) is some(new_name) and new_name != name {
    return "edited {name} into {new_name}"
  }

  "{action.name} {name}"
}

pub fn App.remove(edit self, subject: Subject) {
  spec before = old @plan.request
  claim @plan.has_the_catalog_of(old @plan)
  claim @can_undo_to(old self)
  claim if subject is :group(row) {
    @plan.request == Request { ..before, groups: before.groups[..row] + before.groups[row + 1..] }
  }

  claim if subject is :supply(row) {
    @plan.request
      == Request { ..before, supplies: before.supplies[..row] + before.supplies[row + 1..] }
  }

  claim if subject is :truck(index) {
    @plan.request
      == Request { ..before, trucks: before.trucks[..index] + before.trucks[index + 1..] }
  }

  var request = copy @plan.request
  match subject {
    :details => panic("only a row can be removed")
    :group(row) => _ = request.groups.remove(row)
    :supply(row) => _ = request.supplies.remove(row)
    :truck(index) => _ = request.trucks.remove(index)
  }

  @change(request, :deleted, subject) catch _ {
    panic("a request with one row fewer can still be planned")
  }
}

// Marks the delivery in this row of the stock as having come as planned.
pub fn App.receive(edit self, row: Size) {
  claim @plan.has_the_catalog_of(old @plan)
  claim @can_undo_to(old self)
  claim @plan.request.follows_receipt(old @plan.request, row)

  var request = copy @plan.request
  request.supplies[row].received = true
  @change(request, :received, :supply(row)) catch _ {
    panic("stock never stops a request from being planned")
  }
}

// Takes back the last entry, removal or receipt. The choice of mix and the agency stay as they are.
pub fn App.undo(edit self) {
  claim @plan.has_the_catalog_of(old @plan)
  claim if (old @earlier).last() is some(last) {
    @plan.request
        == Request { ..last.before, mix: old @plan.request.mix, agency: old @plan.request.agency }
      and @earlier + [last] == old @earlier
      and @undone == last.deed
  } else {
    identical(self, old self)
  }

  popped = @earlier.pop() else return
  request = Request { ..popped.before, mix: @plan.request.mix, agency: @plan.request.agency }
  @undone = popped.deed
  @writing = :idle
  @plan = Plan(@plan.catalog, request) catch _ { panic("that request was planned before") }
}

pub fn App.ask_to_write(edit self) {
  @page = :requisition
  @writing = :asked
}
