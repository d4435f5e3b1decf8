// Each pen's count, average weight and earliest harvest, before and after a record.
import fields
import time { Date }
import extra/data_table
import ./figures
import ./filed { Filed }
import ./pen_picture { PenPicture }
import ./stock { Stock }

// `position` finds the row's stock, which a table's row can't hold.
data Row { position: Int, pen: Text, count: Text, weight: Text, harvest: Text }
pub Row is fields.Fields

fn row(position: Int, pen: Str, stock: Stock, day: Date) -> Row {
  (weight, harvest) = (figures.average_weight(stock), figures.earliest_harvest(stock, day))
  Row { position, pen, count: stock.count.with_commas(), weight, harvest }
}

pub view PenTable(filed: Filed) {
  live changes = if filed is :treatment(treatment) { treatment.shown() } else { filed.changes() }
  live stocks = @changes.flat_map(it => {
    day = if filed is :treatment(treatment) { treatment.day_for(it) } else { filed.date() }
    [("Pen {it.pen} before", it.before, day), ("Pen {it.pen} after", it.after, day)]
  })

  live rows =
    List.filled_by(@stocks.size, at => row(at, @stocks[at].0, @stocks[at].1, @stocks[at].2))
  live columns = [
    data_table.column("pen", "Pen", sortable: false),
    data_table.column("count", "Fish", sortable: false, numeric: true),
    data_table.column("weight", "Average weight", sortable: false, numeric: true),
    data_table.column("harvest", "Earliest harvest", sortable: false, numeric: true),
  ]
  live table = data_table.table(@rows, it => it.pen, @columns)

  <data_table.Table
    table={@table}
    label="Each pen, before and after"
    cards={false}
    class="ruled pens"
  >
    view cell(record, field) {
      (_, stock, day) = @stocks[record.position]
      match field {
        "pen" => <span class="pen">
          <PenPicture stock={stock} day={day}/>{record.pen}
        </span>
        "harvest" => <span class.held={stock.is_held_on(day)}>{record.harvest}</span>
        else => "{@table.cell_text(record, field)}"
      }
    }
  </data_table.Table>
}
