// The tables of tasks show every row at once, in the order of the job.
import fields
import extra/data_table { Column, Query }
import ./rules/job { Job }

pub data TaskRow { id: Int, name: Text }
pub TaskRow is fields.Fields

pub fn task_rows(job: Job) -> List<TaskRow> {
  (job.steps() + job.chores()).map(it => TaskRow { id: it.id, name: it.name })
}

pub const every_row = Query { page_size: 1000 }

pub fn words(field: Str, label: Str) -> Column {
  data_table.column(field, label, sortable: false, cell_class: "wrap")
}

// A column whose cells are drawn from the whole row.
pub fn drawn(field: Str, label: Str, numeric: Bool = true) -> Column {
  data_table.column(field, label, numeric: numeric, has_data: false)
}
