// How a table and an entry are drawn.
import bytes { Bytes }
import extra/term_ui as ui
import extra/tui { Style }
import ./app { App }
import ./entry { Subject }
import ./tables { Column, Table }

pub const muted = Style { dim: true }
pub const strong = Style { bold: true }
pub const alarming = Style { color: :red, bold: true }

fn alignment(column: Column) -> ui.Align {
  if column.is_number { :right } else { :left }
}

// Figures get all the room that they need, and words share the rest. Returns the selected row.
pub fn rows(contents: Table, selected: Size, when_empty: Str) -> Size {
  titles =
    contents.columns.map(column => if column.is_number { " {column.title}" } else { column.title })
  var columns = List<ui.TableColumn>()
  for at, column in contents.columns {
    width: ui.Length = if column.is_number { :fit } else { :weighted(column.share) }
    columns.push(ui.TableColumn { title: titles[at], width, align: alignment(column) })
  }

  row = ui.table_list("rows", columns, contents.rows.size, selected, (shown, column) => {
    ui.label(contents.rows[shown][column], align: alignment(contents.columns[column]))
  })

  if contents.rows.is_empty() { ui.label(when_empty, style: muted) }
  row
}

type Position { row: Size = 0 }
Position is Bytes { is_saved = false }

// A table that's only read. Its selection is just for scrolling.
pub fn table_panel(title: Str, contents: Table, height: ui.Length = :fill) {
  ui.panel(title, width: :fill, height: height, padding: (1, 0), () => {
    ui.with_state(
      "table",
      title,
      Position {},
      bytes.try_decode<Position>,
      bytes.encode_to<Position>,
      (edit position) => { position.row = rows(contents, position.row, "None.") },
    )
  })
}

table entry_title(subject: Subject) -> Str {
  :details   => "Site and period"
  :group(_)  => "Households to serve"
  :supply(_) => "Stock on hand or on its way"
}

pub fn entry_dialog(edit app: App) {
  edit entry = app.entry else return
  fields = entry.typed.keys()
  var is_submitted = false, is_canceled = false
  ui.dialog("entry", entry_title(entry.subject), width: :fixed(64), () => {
    for at, field in fields {
      ui.row(() => {
        ui.label(
          field.label,
          style: if ui.has_focus(field.name) { ui.theme().focus } else { Style {} },
          width: :fixed(13),
        )
        if ui.text_input(field.name, edit entry.typed[field], placeholder: field.hint) {
          if fields.get(at + 1) is some(next) { ui.focus(next.name) } else { is_submitted = true }
        }
      })
    }

    ui.separator()
    if not app.complaint.is_empty() { ui.text(app.complaint, style: alarming) }
    if entry.subject is :supply(_) {
      items = entry.matching_items(app.plan.catalog).map(item => "{item.name} ({item.unit})")
      ui.text(if items.is_empty() { "No item matches." } else { items.join(", ") })
    }

    ui.label("Enter next field, then accept   Ctrl-U clear   Esc cancel", style: muted)
    if ui.is_pressed(:escape) { is_canceled = true }
  })

  if is_canceled { app.entry = none }
  if is_submitted and app.submit() is some(faulty) { ui.focus(faulty.name) }
}
