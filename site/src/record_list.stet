// The records that have been filed, newest first.
import fields
import time { Date }
import extra/data_table
import ./figures { fish, short_date }
import ./transfer { Transfer, count_moved }

data Row { number: Int, date: Date, pens: Text, moved: Int }
pub Row is fields.Fields

fn row(number: Int, transfer: Transfer) -> Row {
  receiving = transfer.deliveries.map(it => "Pen {it.pen}").join(", ")
  pens = "Pen {transfer.source} to {receiving}"
  Row { number, date: transfer.date, pens, moved: count_moved(transfer.deliveries) }
}

pub view RecordList(records: List<Transfer>) {
  live rows = List.filled_by(records.size, at => row(at + 1, records[at]))
  live columns = [
    data_table.column("number", "Record"),
    data_table.column("date", "Date"),
    data_table.column("pens", "Pens"),
    data_table.column("moved", "Moved", numeric: true),
  ]
  live table = data_table.table(@rows, it => "{it.number}", @columns, default_sort: "-number")

  <data_table.Table table={@table} label="Filed records" class="ruled records">
    view cell(record, field) {
      match field {
        "number" => <a href="/?record={record.number}">"Record {record.number}"</a>
        "date" => "{short_date(record.date)}"
        "moved" => "{fish(record.moved)}"
        else => "{@table.cell_text(record, field)}"
      }
    }
  </data_table.Table>
  if @table.page_count > 1 { <data_table.Footer table={@table}/> }
}
