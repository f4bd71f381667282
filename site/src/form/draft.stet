// The form just as it was typed, so that a half-filled one can be saved and picked up again.
import json { Json }
import ../rules/crane_figure { CraneFigure }
import ./first_draft { DraftV1 }

pub const max_setups = 6

pub data ChartLine is Json { radius: Text = "", capacity: Text = "" }

pub data LoadLine is Json {
  name: Text = "",
  weight: Text = "",
  rigging: Text = "",
  needed: Text = "",
}

pub data Setup is Json {
  name: Text = "",
  spread: Text = "",
  front: Text = "",
  rear: Text = "",
  pad: Text = "",
  tail_swing: Text = "",
  hook: Text = "",
  chart: List<ChartLine> = [],
  own_figures: List<CraneFigure> = [],  // Those that she has typed, or confirmed as hers.
}

// `chosen` is the position of the setup that's in the form's boxes.
pub data Draft {
  ratio: Text = "",
  limit: Text = "100",
  loads: List<LoadLine> = [],
  setups: List<Setup>,
  chosen: Int = 0,
} where 0 <= chosen < setups.size <= max_setups

pub Draft is Json {
  version = 2

  fn upgrade(take old: DraftV1) -> Draft {
    setup = Setup {
      name: old.setup,
      spread: old.spread,
      front: old.front,
      rear: old.rear,
      pad: old.pad,
      tail_swing: old.tail_swing,
      hook: old.hook,
      chart: old.chart,
      own_figures: old.own_figures,
    }

    Draft { ratio: old.ratio, limit: old.limit, loads: old.loads, setups: [setup] }
  }
}

// Names one box of the form. The cases that hold a number are in that line of the chart or loads.
pub type Field =
  | ratio
  | setup_name
  | spread
  | front
  | rear
  | pad
  | tail_swing
  | hook
  | limit
  | radius(Int)
  | capacity(Int)
  | load_name(Int)
  | weight(Int)
  | rigging(Int)
  | needed(Int)

pub fn Draft.blank() -> Draft {
  Draft { setups: [Setup { chart: [ChartLine {}] }], loads: [LoadLine {}] }
}

// A figure stays hers after she has emptied its box again, but that leaves nothing in the form.
pub fn Draft.is_blank(self) -> Bool {
  Draft { ..self, setups: @setups.map(setup => Setup { ..setup, own_figures: [] }) }
    == Draft.blank()
}

pub fn Draft.setup(self) -> edit Setup { @setups[@chosen] }

pub fn Setup.name_on_one_line(self) -> Text { @name.words().list().join(" ") }

pub fn ChartLine.is_blank(self) -> Bool {
  // The claims about reading the chart let off a blank line, so a half-filled one mustn't count.
  claim if not @radius.is_blank() or not @capacity.is_blank() { not result }

  @radius.is_blank() and @capacity.is_blank()
}

pub fn Draft.entry(self, field: Field) -> edit Text {
  match field {
    :ratio => @ratio
    :setup_name => @setup().name
    :spread => @setup().spread
    :front => @setup().front
    :rear => @setup().rear
    :pad => @setup().pad
    :tail_swing => @setup().tail_swing
    :hook => @setup().hook
    :limit => @limit
    :radius(line) => @setup().chart[line].radius
    :capacity(line) => @setup().chart[line].capacity
    :load_name(line) => @loads[line].name
    :weight(line) => @loads[line].weight
    :rigging(line) => @loads[line].rigging
    :needed(line) => @loads[line].needed
  }
}

// The same setup is chosen, and every other one is just as it was.
spec fn Draft.keeps_others_of(self, before: Draft) -> Bool {
  @chosen == before.chosen
    and @setups.size == before.setups.size
    and every i, setup in @setups { i == @chosen or identical(setup, before.setups[i]) }
}

pub fn Draft.set(edit self, field: Field, text: Str) {
  claim @keeps_others_of(old self)

  // Typing makes that box's figure hers, and no other.
  claim every figure: CraneFigure {
    @setup().own_figures.has(figure)
      == (old @setup().own_figures.has(figure) or box_of(figure) == field)
  }

  edit entry = @entry(field)
  entry = text
  if CraneFigure.all.first_where(it => box_of(it) == field) is some(figure) { @make_own(figure) }
}

pub fn Draft.make_own(edit self, figure: CraneFigure) {
  // No box changes, and no other figure becomes hers.
  claim @keeps_others_of(old self) and identical(self, Draft { ..old self, setups: @setups })
  claim identical(@setup(), Setup { ..old @setup(), own_figures: @setup().own_figures })
  claim every other: CraneFigure {
    @setup().own_figures.has(other) == (old @setup().own_figures.has(other) or other == figure)
  }

  if not @setup().own_figures.has(figure) { @setup().own_figures.push(figure) }
}

pub fn Draft.add_chart_line(edit self) {
  claim @keeps_others_of(old self)

  @setup().chart.push(ChartLine {})
}

pub fn Draft.remove_chart_line(edit self, line: Int) {
  claim @keeps_others_of(old self)

  _ = @setup().chart.remove(line)
}

// The new setup is left for her to name, and to give its own capacities.
pub fn Draft.add_setup(edit self) {
  require @setups.size < max_setups

  claim identical(self, Draft { ..old self, setups: @setups, chosen: old @setups.size })
  claim @setups.size == old @setups.size + 1
    and every i, setup in old @setups { identical(@setups[i], setup) }

  claim identical(@setup(), Setup { ..old @setup(), name: "", chart: @setup().chart })
  claim @setup().chart.size == old @setup().chart.size and every i, line in @setup().chart {
    line.radius == (old @setup().chart)[i].radius and line.capacity == ""
  }

  chart = @setup().chart.map(line => ChartLine { radius: line.radius })
  @setups.push(Setup { ..@setup(), name: "", chart })
  @chosen = @setups.size - 1
}

// Removes the chosen setup, and chooses the next, or else the last.
pub fn Draft.remove_setup(edit self) {
  require @setups.size > 1

  claim identical(self, Draft { ..old self, setups: @setups, chosen: @chosen })
  claim @setups.size == old @setups.size - 1 and every i, setup in @setups {
    identical(setup, (old @setups)[if i < old @chosen { i } else { i + 1 }])
  }

  removed = @chosen
  @chosen = min(removed, @setups.size - 2)
  _ = @setups.remove(removed)
}

pub table box_of(figure: CraneFigure) -> Field {
  :spread     => :spread
  :front      => :front
  :rear       => :rear
  :pad        => :pad
  :tail_swing => :tail_swing
  :hook       => :hook
}

pub fn Field.is_length(self) -> Bool {
  self is :spread | :front | :rear | :pad | :tail_swing | :radius(_) | :needed(_)
}

pub fn Field.label(self) -> Text {
  match self {
    :ratio => "Scale"
    :setup_name => "Setup name"
    :spread => "Outrigger spread"
    :front => "Pin to front pads"
    :rear => "Pin to rear pads"
    :pad => "Pad size"
    :tail_swing => "Tail swing radius"
    :hook => "Hook block"
    :limit => "Plan up to"
    :radius(line) => "Radius {line + 1}"
    :capacity(line) => "Capacity {line + 1}"
    :load_name(line) => "Load {line + 1} name"
    :weight(line) => "Load {line + 1} weight"
    :rigging(line) => "Load {line + 1} rigging"
    :needed(line) => "Load {line + 1} needed radius"
  }
}

test "each field has a box of its own" {
  fields: List<Field> = [
    :ratio, :setup_name, :spread, :front, :rear, :pad, :tail_swing, :hook, :limit, :radius(0),
    :capacity(0), :load_name(0), :weight(0), :rigging(0), :needed(0),
  ]
  var draft = Draft.blank()
  for field in fields { draft.set(field, field.label()) }

  expect fields.all(field => draft.entry(field) == field.label())
}
