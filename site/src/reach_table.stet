// How far out each load may go, with the arithmetic for her to check.
import fields
import icons { Icon }
import extra/data_table
import ./load_number { LoadNumber }
import ./rules/plan { Plan }
import ./rules/wording

data Lift { index: Int, name: Text, sum: Text, reach: Text?, reason: Text }
pub Lift is fields.Fields

fn lifts(plan: Plan) -> List<Lift> {
  List.filled_by(plan.loads.size, index => {
    load = plan.loads[index]
    Lift {
      index,
      name: load.name,
      sum: wording.sum(plan, load),
      reach: wording.reach(plan, index),
      reason: wording.reason(plan, load),
    }
  })
}

pub view ReachTable(plan: Plan) {
  live columns = [
    data_table.column("name", "Load", sortable: false, cell_class: "wrap"),
    data_table.column("reach", "May go out to", sortable: false),
    data_table.column("sum", "Load + rigging + hook", sortable: false),
    data_table.column("reason", "Why", sortable: false, cell_class: "wrap"),
  ]
  live table = data_table.table(lifts(plan), lift => "{lift.index}", @columns)

  <data_table.Table
    table={@table}
    label="Reach"
    class="reaches in-pane"
    empty="Add a load to mark its reach on the arm."
  >
    view cell(lift, field) {
      match field {
        "name" => <span class="load-name"><LoadNumber index={lift.index}/>{lift.name}</span>
        "reach" => if lift.reach is some(reach) {
          <strong class="reach">{reach}</strong>
        } else {
          <strong class="reach danger"><Icon name={icons.triangle_alert}/>"No mark"</strong>
        }
        "sum" => <span class="sum">{lift.sum}</span>
        else => <span class="reason" class.danger={lift.reach is none}>{lift.reason}</span>
      }
    }
  </data_table.Table>
}
