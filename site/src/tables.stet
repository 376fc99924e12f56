// Columns for the small tables, which can't be sorted.
import extra/data_table { Column }

pub fn words(field: Str, label: Str) -> Column {
  data_table.column(field, label, sortable: false, cell_class: "wrap")
}

// A column whose cells are drawn from the whole row.
pub fn drawn(field: Str, label: Str, numeric: Bool = true) -> Column {
  data_table.column(field, label, numeric: numeric, has_data: false)
}
