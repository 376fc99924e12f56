// Every reading, to look through, correct or take to a spreadsheet.
import browser
import icons { Icon }
import extra/data_table { DataTable, actions_column, column }
import ./colors { Swatch }
import ./reading_parts { Corrections, VerdictBadge }
import ./rules/findings { Findings }
import ./rules/sheet { sheet_of, to_csv }
import ./rules/study { Study }
import ./run_list { RunList }

pub view Readings(study: Study, findings: Findings) {
  live columns = [
    column("activity", "Activity", filter: true, cell_class: "wrap"),
    column("number", "Reading", cell_class: "wide-only"),
    column("cycle", "Cycle"),
    column("seconds", "Seconds"),
    column("status", "Status", filter: true),
    // A search for "1" shouldn't find every reading of an only "Worker 1".
    column(
      "worker",
      "Worker",
      filter: true,
      cell_class: "wrap",
      searchable: study.crew.has_several(),
    ),
    actions_column("Corrections"),
  ]
  live rows = sheet_of(study, findings)
  live table = data_table.table(@rows, row => "{row.number}", @columns, default_sort: "number")

  <RunList study={study}/>
  <div class="card stack readings">
    <h2>"Every reading"</h2>
    <DataTable
      table={@table}
      label="All readings"
      empty="Start the watch, and each reading will be listed here."
    >
      view buttons() {
        <button
          disabled={@rows.is_empty()}
          on.click={Files.download(File([to_csv(@rows)], "{study.title()}.csv"))}
        >
          <Icon name={icons.download}/>"Download all as CSV"
        </button>
      }
      view cell(row, field) {
        judged = findings.judged.get(row.number - 1) else return
        match field {
          "activity" => <span>
            <Swatch job={study.job} activity={judged.reading.activity}/>{row.activity}
          </span>
          "status" => <VerdictBadge judged={judged} is_unusual={findings.is_unusual(judged)}/>
          "actions" => <Corrections study={study} judged={judged}/>
          else => "{@table.cell_text(row, field)}"
        }
      }
    </DataTable>
  </div>
}
