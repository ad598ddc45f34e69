// The machines and the diary, as tables.
import fields
import locale
import extra/data_table { DataTable, column }
import ./desk
import ./forecast { Forecast }
import ./lane { Lane }
import ./outlook { shortage }
import ./overlay

// The fields that are numbers are what the table sorts by, and the cells put them into words.
data ForecastRow {
  lane: Lane,
  name: Text,
  position: Int,
  pace: Int,
  end: Int,
  days: F64,
  outlook: Text,
}

pub ForecastRow is fields.Fields

fn ForecastRow.new(forecast: Forecast) -> ForecastRow {
  (machine, runway) = (forecast.machine, forecast.runway)
  outlook = match forecast.stall?.need {
    some(:check) => "Needs a check {runway.from_now()}"
    some(_) => "Needs {shortage(forecast)} {runway.from_now()}"
    none if runway.work == 0 => "Nothing left ahead"
    none => "Finishes {runway.from_now()}"
  }

  ForecastRow {
    lane: machine.lane,
    name: machine.name,
    position: machine.position,
    pace: machine.pace,
    end: forecast.end,
    days: F64(runway.work) / F64(runway.pace),
    outlook,
  }
}

const machine_columns = [
  column("name", "Machine"),
  column("lane", "Side and layer"),
  column("position", "At", numeric: true),
  column("pace", "Daily pace", numeric: true),
  column("end", "Clear to", numeric: true),
  column("days", "Outlook"),
]

pub view MachineTable() {
  live rows = desk.forecasts.map(forecast => ForecastRow(forecast))
  live table = data_table.table(@rows, row => row.lane.name, machine_columns, default_sort: "days")

  <data_table.Table
    table={@table}
    label="Machines"
    empty="There are no machines yet. Add one on the map."
  >
    view cell(row, field) {
      match field {
        "name" => <button class="link" on.click={overlay.open(:machine(row.lane))}>
          {row.name}
        </button>
        "lane" => "{row.lane.label}"
        "position" => "{desk.station(row.position)}"
        "pace" => "{desk.length(row.pace)}"
        "end" => "{desk.station(row.end)}"
        else => "{row.outlook}"
      }
    }
  </data_table.Table>
}

data DiaryRow {
  number: Int,
  at: Moment,
  title: Text,
  place: Text,
  from: Int,
  range: Text,
  length: Int,
  note: Text,
}

pub DiaryRow is fields.Fields

const diary_columns = [
  column("number", "When", searchable: false),
  column("title", "What", filter: true),
  column("place", "Side and layer"),
  column("from", "Stations", also_shows: ["range"]),
  column("length", "Length", numeric: true),
  column("note", "Note"),
]

pub view DiaryTable() {
  live rows = List.filled_by(desk.job.diary.size, number => {
    entry = desk.job.diary[number]
    DiaryRow {
      number,
      at: entry.at,
      title: entry.title(),
      place: entry.place(),
      from: entry.made.span.from,
      range: desk.range(entry.made.span),
      length: entry.length,
      note: entry.note,
    }
  })

  live table =
    data_table.table(@rows, row => "{row.number}", diary_columns, default_sort: "-number")

  <DataTable table={@table} label="Diary" empty="Every change to the cards will be listed here.">
    view cell(row, field) {
      match field {
        "number" => "{locale.moment_date(row.at, :month_and_day)}, {locale.moment_time(row.at)}"
        "from" => "{row.range}"
        "length" => "{desk.length(row.length)}"
        else => "{@table.cell_text(row, field)}"
      }
    }
  </DataTable>
}
