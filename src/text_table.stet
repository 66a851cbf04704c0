// A table whose cells are text, and its layout as lines. The screen and the written requisition use
// the same tables, so their figures agree.
import unicode

// On the screen, a column of words gets `share` parts of the room that the numbers leave.
pub data Column { title: Text, is_number: Bool, share: u16 = 1 }

pub data Table { columns: List<Column>, rows: List<List<Text>> }

pub fn words(title: Str, share: u16 = 1) -> Column { Column { title, is_number: false, share } }

pub fn number(title: Str) -> Column { Column { title, is_number: true } }

pub fn tabulate<T>(records: [T], take columns: List<Column>, cells: fn(T) -> List<Text>) -> Table {
  Table { columns, rows: records.map(record => cells(record)) }
}

pub fn Table.only(self, titles: [Str]) -> Table {
  kept = titles.map(
    title => @columns.find_where(column => column.title == title)
      else panic("there's no column {title}")
  )
  Table { columns: kept.map(at => @columns[at]), rows: @rows.map(row => kept.map(at => row[at])) }
}

pub fn Table.beside(self, right: Table) -> Table {
  require right.rows.size == @rows.size

  rows = List.filled_by(@rows.size, at => @rows[at] + right.rows[at])
  Table { columns: @columns + right.columns, rows }
}

pub fn Table.lines(self) -> List<Text> {
  alignments =
    @columns.map(column => if column.is_number { unicode.Align.right } else { unicode.Align.left })
  var rows = @rows
  rows.insert(0, @columns.map(column => column.title))
  unicode.format_table(rows, alignments).lines().map(line => "{line}")
}

// One row on its own. Each cell but the first comes after its column's title.
pub fn Table.row_text(self, row: Size) -> Text {
  var text = @rows[row][0]
  for at in 1..@columns.size {
    if not @rows[row][at].is_empty() { text.add("   {@columns[at].title}: {@rows[row][at]}") }
  }

  text
}
