// The observation sheet has a row for each reading. The table and the CSV file both come from it.
import csv
import fields
import ./findings { Findings }
import ./study { Study }

pub type Seconds = Decimal(2)

// `number` counts from 1, in the order that the readings began.
pub data SheetRow {
  number: Int,
  cycle: Int,
  activity: Text,
  seconds: Seconds,
  status: Text,
  worker: Text,
}

pub SheetRow is fields.Fields
SheetRow is csv.Csv

pub fn sheet_of(study: Study, findings: Findings) -> List<SheetRow> {
  findings.judged.map(it => SheetRow {
    number: it.position + 1,
    cycle: it.reading.cycle,
    activity: study.job.name_of(it.reading.activity),
    seconds: Seconds.units(it.reading.time),
    status: it.status(findings.is_unusual(it)),
    worker: study.crew.worker(it.reading.worker).name,
  })
}

pub fn to_csv(rows: [SheetRow]) -> Text {
  var writer = csv.Writer.for_people(',')
  writer.write_header<SheetRow>()
  for row in rows {
    writer.write_record(row) catch _ { panic("every row fits the header") }
  }

  // Excel needs the byte-order mark to read UTF-8.
  "\u{feff}{writer.take_text()}"
}
