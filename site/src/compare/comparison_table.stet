// The comparison on screen. It has a column for each setup, or on a narrow screen, a card.
import fields
import icons { Icon }
import extra/data_table
import ../form/setup_bar { SetupChoice }
import ../load_number { LoadNumber }
import ./comparison { Column, Comparison, LoadHeading, needs_mending }

// A row is a position in the loads or the setups, and so is the name of each column but the first.
data Place { index: Int }
pub Place is fields.Fields

fn places(count: Int) -> List<Place> { List.filled_by(count, index => Place { index }) }

fn columns_for(first: Str, labels: [Text]) -> List<data_table.Column> {
  [data_table.column("heading", first, cell_class: "card-top", has_data: false)]
    + List.filled_by(labels.size, index => {
      data_table.column("{index}", labels[index], cell_class: "wrap", has_data: false)
    })
}

pub view ComparisonTable(comparison: Comparison) {
  <section class="comparison" class.crowded={comparison.columns.size > 3} aria-label="Comparison">
    <h2>"Which setup does the day's lifts?"</h2>
    <p class="muted">
      {comparison.caption else ""}
      if comparison.loads.all(load => load.need is none) {
        " Give a load its needed radius to see which setups get it there."
      }
    </p>
    <SetupsAcross comparison={comparison}/>
    <SetupCards comparison={comparison}/>
  </section>
}

view SetupsAcross(comparison: Comparison) {
  live columns = columns_for("Load", comparison.columns.map(column => column.title))
  live table = data_table.table(places(comparison.loads.size), it => "{it.index}", @columns)

  <data_table.Table
    table={@table}
    label="Comparison"
    class="across"
    cards={false}
    empty="There are no loads to compare."
  >
    view header(_, column) {
      <th scope="col">
        if column.field.to_int() is some(setup) {
          <SetupHeading index={setup} column={comparison.columns[setup]}/>
        } else {
          {column.label}
        }
      </th>
    }
    view cell(load, field) {
      if field.to_int() is some(setup) {
        <AnswerCell column={comparison.columns[setup]} load={load.index}/>
      } else {
        <LoadName index={load.index} heading={comparison.loads[load.index]}/>
      }
    }
  </data_table.Table>
}

view SetupCards(comparison: Comparison) {
  live columns = columns_for("Setup", comparison.loads.map(load => load.name))
  live table = data_table.table(places(comparison.columns.size), it => "{it.index}", @columns)

  <data_table.Table table={@table} label="Comparison by setup" class="by-setup in-pane">
    view cell(setup, field) {
      column = comparison.columns[setup.index]
      if field.to_int() is some(load) {
        if column.answers is not none {
          <LoadName index={load} heading={comparison.loads[load]}/>
        }
        <AnswerCell column={column} load={load}/>
      } else {
        <SetupHeading index={setup.index} column={column}/>
      }
    }
  </data_table.Table>
}

view LoadName(index: Int, heading: LoadHeading) {
  <span class="load-name">
    <LoadNumber index={index}/>
    <span>{heading.name}<small class="need">{heading.need else ""}</small></span>
  </span>
}

view SetupHeading(index: Int, column: Column) {
  <div class="setup-heading">
    <SetupChoice index={index} title={column.title}/>
    if column.answers is some(answers) {
      if answers.tally is some(tally) { <strong class="tally">{tally}</strong> }
      if not answers.rises.is_empty() { <small class="warning">{answers.rises.join(" ")}</small> }
    } else {
      <strong class="tally danger"><Icon name={icons.wrench}/>{needs_mending}</strong>
    }
    for i, flag in column.flags key i { <small class="danger">{flag.join(" ")}</small> }
  </div>
}

view AnswerCell(column: Column, load: Int) {
  answers = column.answers else return
  cell = answers.cells[load]

  <div class="answer">
    if cell.reach is some(reach) { <span>{reach}</span> }
    if cell.outcome is some(outcome) {
      <strong class={if cell.makes_it { "success" } else { "danger" }}>
        {outcome}
      </strong>
    }
    if cell.share is some(share) { <small>{share}</small> }
  </div>
}
