import fields
import extra/data_table
import ../rules/world { World }
import ../words/readings

data Row { name: Text, kilograms: Int, turning: Int }
Row is fields.Fields

const columns = [
  data_table.column("name", "Force", sortable: false),
  data_table.column("kilograms", "Size", sortable: false, numeric: true),
  data_table.column("turning", "Turns the bow", sortable: false, numeric: true),
]

pub view ForceTable(world: World) {
  live all = readings.of(world)
  live rows = @all.map(it => Row { name: it.name, kilograms: it.kilograms, turning: it.turning })
  live table = data_table.table(@rows, row => row.name, columns)

  <data_table.Table
    table={@table}
    label="Forces at this moment"
    empty="Nothing is acting on her."
    cards={false}
    class="forces"
  >
    view cell(row, field) {
      match field {
        "name" => {
          source = @all.first_where(it => it.name == row.name)?.force.source else return
          <span style.color={readings.color_of(source)}>{row.name}</span>
        }
        "kilograms" => "{row.kilograms.with_commas()} kg"
        else => "{turning_text(row.turning)}"
      }
    }
  </data_table.Table>
}

fn turning_text(turning: Int) -> Text {
  if turning == 0 { return "–" }
  "{turning.abs().with_commas()} kg·m {if turning > 0 { "↻" } else { "↺" }}"
}
