// The records that have been filed, newest first.
import fields
import time { Date }
import extra/data_table
import ./doubt { doubted_by }
import ./figures { fish, short_date }
import ./filed { Filed }
import ./transfer { count_moved }

data Row { number: Int, kind: Text, date: Date, pens: Text, count: Int? }
pub Row is fields.Fields

fn row(number: Int, record: Filed) -> Row {
  (pens, count): (Text, Int?) = match record {
    :treatment(treatment) => ("Pen {treatment.pen}", none)
    :transfer(harvest) if harvest.is_harvest() => ("Pen {harvest.source}", harvest.harvested.count)
    :transfer(move) => {
      receiving = move.deliveries.map(it => "Pen {it.pen}").join(", ")
      ("Pen {move.source} to {receiving}", count_moved(move.deliveries))
    }
  }

  Row { number, kind: record.kind().label, date: record.date(), pens, count }
}

pub view RecordList(records: List<Filed>) {
  live rows = List.filled_by(records.size, at => row(at + 1, records[at]))
  live columns = [
    data_table.column("number", "Record"),
    data_table.column("kind", "Kind"),
    data_table.column("date", "Date"),
    data_table.column("pens", "Pens"),
    data_table.column("count", "Moved or harvested", numeric: true),
  ]
  live table = data_table.table(@rows, it => "{it.number}", @columns, default_sort: "-number")

  <data_table.Table table={@table} label="Filed records" class="ruled records">
    view cell(record, field) {
      match field {
        "number" => <a href="/?record={record.number}">"Record {record.number}"</a>
        "kind" => <span>
          {record.kind}
          if not doubted_by(records, record.number).is_empty() {
            " " <strong class="doubted">"May have included held fish"</strong>
          }
        </span>
        "date" => "{short_date(record.date)}"
        "count" => "{record.count.map(fish) else "–"}"
        else => "{@table.cell_text(record, field)}"
      }
    }
  </data_table.Table>
  if @table.page_count > 1 { <data_table.Footer table={@table}/> }
}
