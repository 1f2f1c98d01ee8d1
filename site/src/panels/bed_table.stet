// Each bed's soil, split into what she can reach and what she can't.
import fields
import extra/data_table
import ./report { ShareBar }
import ../rules/beds { Bed }
import ../words

// The areas are numbers of cells.
pub data BedRow {
  name: Text,
  height: Int,
  whole: Int,
  reachable: Int,
  unreachable: Int,
  percent: Int,
  note: Text,
}

pub BedRow is fields.Fields

fn row_of(position: Int, bed: Bed) -> BedRow {
  BedRow {
    name: words.bed_name(position),
    height: bed.height,
    whole: bed.region.cells.size,
    reachable: bed.tally.reachable,
    unreachable: bed.tally.unreachable(),
    percent: words.percent_reachable(bed.tally),
    note: words.note(bed.tally),
  }
}

pub view BedTable(beds: [Bed]) {
  live rows = List.filled_by(beds.size, i => row_of(i, beds[i]))
  live columns = [
    data_table.column("name", "Name"),
    data_table.column("height", "Height", numeric: true),
    data_table.column("whole", "Soil", numeric: true),
    data_table.column("reachable", "In reach", numeric: true),
    data_table.column("unreachable", "Out of reach", numeric: true),
    data_table.column("percent", "Usable", numeric: true),
    data_table.column("note", "Note", sortable: false),
  ]
  live table = data_table.table(@rows, row => row.name, @columns)

  <section class="panel beds">
    <h2>"Bed by bed"</h2>
    <data_table.Table
      table={@table}
      label="Beds"
      empty="There are no beds yet. Choose Bed, and drag on the plan."
    >
      view cell(row, field) {
        match field {
          "name" => <b>{row.name}</b>
          "height" => "{row.height} cm"
          "whole" => "{words.area(row.whole)}"
          "reachable" => "{words.area(row.reachable)}"
          "unreachable" => "{words.area(row.unreachable)}"
          "percent" => <div class="share">
            <ShareBar percent={row.percent}/><span>"{row.percent}%"</span>
          </div>
          else => "{row.note}"
        }
      }
    </data_table.Table>
    if @table.page_count > 1 { <data_table.Footer table={@table}/> }
  </section>
}
