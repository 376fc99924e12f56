// A table with a row for each task, which shows them all at once, in the order of the job.
import fields
import extra/data_table { Column, Query }
import ./colors { Swatch }
import ./rules/format
import ./rules/job { Job, Task }
import ./rules/spread { spread_of }
import ./rules/standard { Share }
import ./tables { words }

data TaskRow { id: Int, name: Text }
TaskRow is fields.Fields

const every_row = Query { page_size: 1000 }

// The task's name comes first, and then `columns`. `cell` draws those from the task's item.
pub view TaskTable<T: Copy + Owned>(
  job: Job,
  label: Str,
  items: [T],
  task_of: fn(T) -> Task,
  columns: List<Column>,
  cell: view(T, Text),
) {
  live rows = (job.steps() + job.chores()).map(it => TaskRow { id: it.id, name: it.name })
  live all_columns = [words("name", "Step or chore")] + columns
  live table = data_table.table(@rows, row => "{row.id}", @all_columns, every_row)

  <data_table.Table table={@table} label={label} empty="There are no steps yet.">
    view cell(row, field) {
      item = items.first_where(it => task_of(it).id == row.id) else return
      if field == "name" {
        <span><Swatch job={job} activity={task_of(item).activity()}/>{row.name}</span>
      } else {
        cell(item, field)
      }
    }
  </data_table.Table>
}

pub fn average_text(share: Share) -> Text {
  spread = spread_of(share.times) else return "–"
  format.average(spread.mean)
}

pub fn normal_average_text(share: Share) -> Text {
  spread = spread_of(share.normal_times) else return "–"
  format.normal(spread.mean)
}
