// A table on ruled paper. It has no pages and draws every row, so that it can be filled in from top
// to bottom, and printed whole.
import fields
import extra/data_table { Column }

// Each of a ledger's cells is drawn by its screen, so a column needs only a name and a heading.
pub fn column(name: Str, heading: Str, numeric: Bool = false) -> Column {
  data_table.column(name, heading, numeric: numeric, has_data: false)
}

pub fn lot_column() -> Column { data_table.column("lot", "Lot", width: 64, has_data: false) }

// The table is given only the rows' ids and positions.
data Line { id: Text, position: Size }

Line is fields.Fields

pub view Ledger(
  label: Str,
  ids: [Text],
  columns: [Column],
  empty: Str = "",
  cell: view(Size, Text),
) {
  live lines = List.filled_by(ids.size, position => Line { id: ids[position], position })
  live table = data_table.table(@lines, line => line.id, columns, is_paged: false)

  <data_table.Table table={@table} label={label} empty={empty} class="ledger">
    view body() {
      for index, line in @lines key line.id {
        row = @table.row_at(index) else continue
        <data_table.TableRow table={@table} index={index} row={row}>
          view cell(shown, field) { cell(shown.position, field) }
        </data_table.TableRow>
      }
    }
  </data_table.Table>
}
