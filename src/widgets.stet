// How a table and an entry are drawn.
import bytes { Bytes }
import extra/term_ui as ui
import extra/tui { Style }
import ./app { App }
import ./entry { Subject }
import ./request { Supply }
import ./text_table { Column, Table }

pub const muted = Style { dim: true }
pub const strong = Style { bold: true }
pub const alarming = Style { color: :red, bold: true }

// The foot of the page. If the table that has the focus cuts a word of its selected row, the whole
// row is shown here.
pub type Footnote { text: Text }

const footnote_height = 4

pub fn Footnote.new() -> Footnote { Footnote { text: "" } }

// Wraps the text across the page, and scrolls it if it's very long.
pub fn Footnote.show(self) {
  if @text.is_empty() { return }
  ui.component(@text, () => ui.with_size(height: :fit, (width, _) => {
    // The scrollbar takes a column.
    lines = tui.wrap([tui.Run { text: @text }], max(width - 1, 1))
    height = min(lines.size, footnote_height)
    ui.scroll_list("footnote", lines.size, takes_focus: false, height: :fixed(height), at => {
      ui.styled_text(lines[at], wraps: false)
    })

    (first, end) = ui.visible_items("footnote")
    if first > 0 and ui.is_pressed(:char('<'), help: "back") { ui.scroll_by("footnote", -height) }
    if end < lines.size and ui.is_pressed(:char('>'), help: "more") {
      ui.scroll_by("footnote", height)
    }
  }))
}

fn alignment(column: Column) -> ui.Align {
  if column.is_number { :right } else { :left }
}

fn heading(column: Column) -> Text {
  if column.is_number { " {column.title}" } else { column.title }
}

// The room that `rows` needs to cut nothing. A gap or the scrollbar follows each column.
pub fn full_width(contents: Table) -> Int {
  var total = 0
  for at, column in contents.columns {
    var width = tui.display_width(heading(column))
    for row in contents.rows { width = max(width, tui.display_width(row[at])) }
    total += width + 1
  }

  total
}

// Figures get all the room that they need, and words share the rest. Returns the selected row.
pub fn rows(contents: Table, selected: Size, when_empty: Str, edit footnote: Footnote) -> Size {
  titles = contents.columns.map(heading)
  var columns = List<ui.TableColumn>()
  for at, column in contents.columns {
    width: ui.Length = if column.is_number { :fit } else { :weighted(column.share) }
    columns.push(ui.TableColumn { title: titles[at], width, align: alignment(column) })
  }

  var room: List<Size?> = contents.columns.map(_ => none)
  row = ui.table_list("rows", columns, contents.rows.size, selected, (shown, column) => {
    cell = contents.rows[shown][column]
    if contents.columns[column].is_number {
      ui.label(cell, align: :right)
    } else {
      ui.with_size(height: :fixed(1), (width, _) => {
        room[column] = width
        ui.label(cell)
      })
    }
  })

  if contents.rows.is_empty() {
    ui.label(when_empty, style: muted)
  } else if ui.has_focus("rows") {
    for at, cell in contents.rows[row] {
      if room[at] is some(width) and tui.display_width(cell) > width {
        footnote.text = contents.row_text(row)
      }
    }
  }

  row
}

type Sideways { first_column: Size = 0 }
Sideways is Bytes { is_saved = false }

const sideways_step = 16

// Lines that never wrap, and scroll sideways together, so that their columns stay in line.
pub fn document(lines: [Str]) {
  widest = lines.map(line => tui.display_width(line)).max() else 0
  ui.with_size(
    (width, _) => ui.with_state(
      "document",
      "",
      Sideways {},
      bytes.try_decode<Sideways>,
      bytes.encode_to<Sideways>,
      (edit sideways) => {
        // The scrollbar takes a column.
        hidden = max(widest - (width - 1), 0)
        first = min(sideways.first_column, hidden)
        ui.scroll_list("lines", lines.size, at => ui.label(lines[at], first_column: first))
        if first > 0 and ui.is_pressed(:char('<'), help: "left") {
          sideways.first_column = max(first - sideways_step, 0)
        }

        if first < hidden and ui.is_pressed(:char('>'), help: "right") {
          sideways.first_column = first + sideways_step
        }
      },
    )
  )
}

type Position { row: Size = 0 }
Position is Bytes { is_saved = false }

// A table that's only read. Its selection is just for scrolling.
pub fn table_panel(
  title: Str,
  contents: Table,
  edit footnote: Footnote,
  height: ui.Length = :fill,
) {
  ui.panel(title, width: :fill, height: height, padding: (1, 0), () => {
    ui.with_state(
      "table",
      title,
      Position {},
      bytes.try_decode<Position>,
      bytes.encode_to<Position>,
      (edit position) => {
        position.row = rows(contents, position.row, "None.", edit footnote)
      },
    )
  })
}

table entry_title(subject: Subject) -> Str {
  :details   => "Site and period"
  :group(_)  => "Households to serve"
  :supply(_) => "Stock on hand or on its way"
  :truck(_)  => "Truck"
}

pub fn entry_dialog(edit app: App) {
  edit entry = app.entry else return
  fields = entry.typed.keys()
  var is_submitted = false, is_canceled = false
  ui.dialog("entry", entry_title(entry.subject), width: :fixed(64), () => {
    for at, field in fields {
      ui.row(() => {
        ui.label(
          field.label,
          style: if ui.has_focus(field.name) { ui.theme().focus } else { Style {} },
          width: :fixed(13),
        )
        if ui.text_input(field.name, edit entry.typed[field], placeholder: field.hint) {
          if fields.get(at + 1) is some(next) { ui.focus(next.name) } else { is_submitted = true }
        }
      })
    }

    ui.separator()
    if not app.complaint.is_empty() { ui.text(app.complaint, style: alarming) }
    if entry.subject is :supply(row) {
      if app.plan.request.supplies.get(row)
          is some(Supply { arrives: some(date), received: true, .. }) {
        ui.text("Received on {date}. A date puts it on its way again.")
      }

      items = entry.matching_items(app.plan.catalog).map(item => "{item.name} ({item.unit})")
      ui.text(if items.is_empty() { "No item matches." } else { items.join(", ") })
    }

    ui.label("Enter next field, then accept   Ctrl-U clear   Esc cancel", style: muted)
    if ui.is_pressed(:escape) { is_canceled = true }
  })

  if is_canceled { app.entry = none }
  if is_submitted and app.submit() is some(faulty) { ui.focus(faulty.name) }
}
