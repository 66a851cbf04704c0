// What the screen shows, and what each key does.
import extra/term_ui as ui
import extra/tui { Style }
import ./app { App, Page }
import ./entry { Subject }
import ./mixes { Aim }
import ./plan { Plan }
import ./requisition
import ./tables/mix_tables
import ./tables/need_tables
import ./tables/truck_tables
import ./tables/warehouse_tables
import ./text_table { Table }
import ./widgets { Footnote, alarming, muted, strong }
import ./wording
import ./writing

pub const theme = ui.Theme { inactive_selection: Style {} }

const current_page = Style { color: :cyan, bold: true, reverse: true }

// The lower table's part of a page, which at 24 rows has room for eight items.
const lower_height = ui.Length.percent(58)

// At 80 columns, this just has room for the largest truck's row.
const trucks_width = ui.Length.percent(63)

pub fn show(edit app: App) {
  clear_undone_on_any_key(edit app)
  ui.row(gap: 2, padding: (1, 0), () => {
    ui.label("Relief Supply Requisition", style: strong)
    ui.label(app.plan.catalog.agency, style: muted, align: :right, width: :fill)
  })

  page_bar(edit app)

  // Each table is given the footnote, where it can put a selected row that it had to cut.
  var footnote = Footnote()
  ui.column(height: :fill, () => ui.component(app.page.name, () => match app.page {
    :households => households_page(edit app, edit footnote)
    :stock => stock_page(edit app, edit footnote)
    :mixes => mixes_page(edit app, edit footnote)
    :requisition => requisition_page(app)
    :warehouse => warehouse_page(edit app, edit footnote)
    :trucks => trucks_page(edit app, edit footnote)
  }))

  footnote.show()

  if not app.earlier.is_empty() and ui.is_pressed(:char('u'), help: "undo") { app.undo() }
  write_help = if writing.is_offered(app) { "write" } else { "" }
  if ui.is_pressed(:char('w'), help: write_help) { app.ask_to_write() }
  if ui.is_pressed(:char('q'), help: "quit") { ui.quit() }
  if app.save_failure is some(failure) { ui.text("Not saved: {failure.reason()}", style: alarming) }

  // A long name mustn't crowd out the page or its keys.
  if app.undone is some(deed) {
    ui.column(height: :at_most(3), () => ui.text("Undone: {deed}.", style: strong))
  }

  ui.key_help()
  widgets.entry_dialog(edit app)
}

// The "Undone:" line lasts until the next key, even one that a table takes or that does nothing.
// Only an interceptor sees all of those, and it runs before `u` can set the line again.
fn clear_undone_on_any_key(edit app: App) {
  ui.intercept_keys(_ => {
    app.undone = none
    false  // The key is passed on.
  })
}

fn page_bar(edit app: App) {
  // The pages and the hint take all of 80 columns.
  ui.row(gap: 1, padding: (1, 0), () => {
    for page in Page.all {
      ui.label(
        "{page.key} {page.title}",
        style: if page == app.page { current_page } else { Style {} },
      )
      if ui.is_pressed(:char(page.key)) { app.page = page }
    }

    hint = if app.page is :requisition { "↑↓ scroll" } else { "tab next table" }
    ui.label(hint, style: muted, align: :right, width: :fill)
  })

  if Page.all.get(Int(app.page) - 1) is some(previous) and ui.is_pressed(:left) {
    app.page = previous
  }

  if Page.all.get(Int(app.page) + 1) is some(next) and ui.is_pressed(:right) { app.page = next }
}

fn households_page(edit app: App, edit footnote: Footnote) {
  ui.row(gap: 2, padding: (1, 0), () => {
    site = app.plan.request.site
    ui.label(if site.is_empty() { "No site yet" } else { site }, width: :fill)
    ui.label(wording.period(app.plan))
  })

  if ui.is_pressed(:char('s'), help: "site and days") { app.open(:details) }

  ui.panel(wording.served(app.plan), padding: (1, 0), () => {
    groups = need_tables.households(app.plan.request)
    app.group_row =
      widgets.rows(groups, app.group_row, "Press a to add the households to serve.", edit footnote)
    if not groups.rows.is_empty() { row_keys(edit app, :group(app.group_row)) }
  })

  add_key(edit app, :group(app.plan.request.groups.size))
  widgets.table_panel("Needs", need_tables.needs(app.plan), edit footnote, lower_height)
}

fn stock_page(edit app: App, edit footnote: Footnote) {
  ui.panel("Stock on hand or on its way", padding: (1, 0), () => {
    supplies = need_tables.supplies(app.plan)
    app.supply_row = widgets.rows(
      supplies,
      app.supply_row,
      "Press a to add stock, if there is any.",
      edit footnote,
    )
    if not supplies.rows.is_empty() { row_keys(edit app, :supply(app.supply_row)) }
    is_on_its_way =
      app.plan.request.supplies.get(app.supply_row) is some(supply) and not supply.is_on_hand()
    if is_on_its_way and ui.is_pressed(:char('r'), help: "received") { app.receive(app.supply_row) }
  })

  add_key(edit app, :supply(app.plan.request.supplies.size))
  widgets.table_panel(
    "What's left to request",
    need_tables.left_to_request(app.plan),
    edit footnote,
    lower_height,
  )
}

// These go inside the table's panel, so that they work only while its selection can be seen.
fn row_keys(edit app: App, selected: Subject) {
  if ui.is_pressed(:enter, help: "edit") { app.open(selected) }
  if ui.is_pressed(:char('d'), help: "delete") { app.remove(selected) }
}

fn add_key(edit app: App, new_row: Subject) {
  if ui.is_pressed(:char('a'), help: "add") { app.open(new_row) }
}

fn mixes_page(edit app: App, edit footnote: Footnote) {
  ui.with_size(height: :fit, (width, _) => {
    selected = choice_of_mix(app.plan, fit_comparison(app.plan, width), edit footnote)
    app.plan.choose(selected)
  })

  ui.row(() => {
    widgets.table_panel(
      "Order",
      mix_tables.order(app.plan).only(["Pack", "Order", "In stock"]),
      edit footnote,
    )
    widgets.table_panel("Outcome", mix_tables.outcome(app.plan), edit footnote)
  })
}

data ComparisonLayout { contents: Table, padding: Size = 1, line_below: Text? = none }

// With trucks, "Items delayed" is a column, for which the panel gives up its padding if it must. If
// that would still cut a name or a figure, the counts go below the panel instead.
fn fit_comparison(plan: Plan, width: Size) -> ComparisonLayout {
  contents = mix_tables.comparison(plan)
  counts = plan.items_delayed() else return ComparisonLayout { contents }
  wider = contents.beside(truck_tables.items_delayed(counts))
  spare = width - 2 - widgets.full_width(wider)  // The borders take two columns.
  if spare < 0 {
    return ComparisonLayout { contents, line_below: wording.items_delayed(counts) }
  }

  ComparisonLayout { contents: wider, padding: if spare < 2 { 0 } else { 1 } }
}

// Returns the aim whose row is selected.
fn choice_of_mix(plan: Plan, layout: ComparisonLayout, edit footnote: Footnote) -> Aim {
  var row: Size = Int(plan.request.mix)

  // The panel's other rows are its borders, the table's heading and the summary.
  ui.panel(
    "Choose a mix with Up and Down",
    height: :fixed(Aim.all.size + 4),
    padding: (layout.padding, 0),
    () => {
      row = widgets.rows(layout.contents, row, "", edit footnote)
      mix = plan.mixes[row]
      ui.label("{mix.aim.summary}{wording.caveat(mix)}", style: muted)
    },
  )
  if layout.line_below is some(line) { ui.text(line) }
  Aim.all[row]
}

fn requisition_page(app: App) {
  ui.separator()
  widgets.document(requisition.text(app.plan).lines())
  ui.separator()

  // A long list of unknown items mustn't crowd out the requisition.
  ui.column(height: :at_most(6), () => writing_status(app))
}

fn writing_status(app: App) {
  status = writing.status(app)
  style = match status.tone {
    :prompt => strong
    :warning => alarming
    :success => Style { color: :green }
  }

  for paragraph in status.paragraphs { ui.text(paragraph, style: style) }
}

fn warehouse_page(edit app: App, edit footnote: Footnote) {
  ui.panel("Kits and cartons", padding: (1, 0), () => {
    app.pack_row = widgets.rows(
      warehouse_tables.warehouse(app.plan),
      app.pack_row,
      "The catalog has none.",
      edit footnote,
    )
  })

  if app.plan.catalog.packs.get(app.pack_row) is some(pack) {
    widgets.table_panel(
      "In each {pack.name}",
      warehouse_tables.contents(app.plan, pack),
      edit footnote,
      :percent(45),
    )
  }
}

fn trucks_page(edit app: App, edit footnote: Footnote) {
  ui.row(() => {
    ui.column(width: trucks_width, () => {
      trucks_panel(edit app, edit footnote)
      if app.plan.chosen_shipment() is some(shipment)
          and shipment.loading.loads.get(app.truck_row) is some(load) {
        widgets.table_panel(
          "On truck {wording.truck_number(app.truck_row)}",
          truck_tables.truck_load(app.plan.catalog, load),
          edit footnote,
        )
      }
    })

    widgets.table_panel("Weight due", truck_tables.weights_due(app.plan), edit footnote)
  })

  add_key(edit app, :truck(app.plan.request.trucks.size))
}

fn trucks_panel(edit app: App, edit footnote: Footnote) {
  ui.panel("Trucks", padding: (1, 0), () => {
    app.truck_row = widgets.rows(
      truck_tables.trucks(app.plan),
      app.truck_row,
      "Press a to add a truck.",
      edit footnote,
    )
    if app.plan.request.truck_index(app.truck_row) is some(index) {
      row_keys(edit app, :truck(index))
    }

    ui.label("No truck yet: {wording.kilograms(app.plan.grams_with_no_truck())}", style: strong)
  })
}
