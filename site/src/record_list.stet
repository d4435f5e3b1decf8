// The records that have been filed, newest first.
import fields
import time { Date }
import extra/data_table
import ./figures { short_date }
import ./transfer { Transfer, count_moved }

data Row { number: Int, date: Date, from: Text, to: Text, moved: Int }
pub Row is fields.Fields

fn row(number: Int, transfer: Transfer) -> Row {
  to = transfer.deliveries.map(it => "Pen {it.pen}").join(", ")
  moved = count_moved(transfer.deliveries)
  Row { number, date: transfer.date, from: "Pen {transfer.source}", to, moved }
}

pub view RecordList(records: List<Transfer>) {
  live rows = List.filled_by(records.size, at => row(at + 1, records[at]))
  live columns = [
    data_table.column("number", "Record"),
    data_table.column("date", "Date"),
    data_table.column("from", "From"),
    data_table.column("to", "To"),
    data_table.column("moved", "Fish moved", numeric: true),
  ]
  live table = data_table.table(@rows, it => "{it.number}", @columns, default_sort: "-number")

  <data_table.Table table={@table} label="Filed records" class="ruled">
    view cell(record, field) {
      match field {
        "number" => <a href="/records/{record.number}">"Record {record.number}"</a>
        "date" => "{short_date(record.date)}"
        "moved" => "{record.moved.with_commas()}"
        else => "{@table.cell_text(record, field)}"
      }
    }
  </data_table.Table>
  if @table.page_count > 1 { <data_table.Footer table={@table}/> }
}
