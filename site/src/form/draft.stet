// The form just as it was typed, so that a half-filled one can be saved and picked up again.
import json { Json }
import ../rules/crane_figure { CraneFigure }

pub data ChartLine is Json { radius: Text = "", capacity: Text = "" }

pub data LoadLine is Json {
  name: Text = "",
  weight: Text = "",
  rigging: Text = "",
  needed: Text = "",
}

pub data Draft is Json {
  ratio: Text = "",
  setup: Text = "",
  spread: Text = "",
  front: Text = "",
  rear: Text = "",
  pad: Text = "",
  tail_swing: Text = "",
  hook: Text = "",
  limit: Text = "100",
  chart: List<ChartLine> = [],
  loads: List<LoadLine> = [],
  own_figures: List<CraneFigure> = [],  // Those that she has typed, or confirmed as hers.
}

// Names one box of the form. The cases that hold a number are in that line of the chart or loads.
pub type Field =
  | ratio
  | setup
  | spread
  | front
  | rear
  | pad
  | tail_swing
  | hook
  | limit
  | radius(Int)
  | capacity(Int)
  | load_name(Int)
  | weight(Int)
  | rigging(Int)
  | needed(Int)

pub fn Draft.blank() -> Draft { Draft { chart: [ChartLine {}], loads: [LoadLine {}] } }

pub fn ChartLine.is_blank(self) -> Bool {
  // The claims about reading the chart let off a blank line, so a half-filled one mustn't count.
  claim if not @radius.is_blank() or not @capacity.is_blank() { not result }

  @radius.is_blank() and @capacity.is_blank()
}

pub fn Draft.entry(self, field: Field) -> edit Text {
  match field {
    :ratio => @ratio
    :setup => @setup
    :spread => @spread
    :front => @front
    :rear => @rear
    :pad => @pad
    :tail_swing => @tail_swing
    :hook => @hook
    :limit => @limit
    :radius(line) => @chart[line].radius
    :capacity(line) => @chart[line].capacity
    :load_name(line) => @loads[line].name
    :weight(line) => @loads[line].weight
    :rigging(line) => @loads[line].rigging
    :needed(line) => @loads[line].needed
  }
}

pub fn Draft.set(edit self, field: Field, text: Str) {
  // Typing makes that box's figure hers, and no other.
  claim every figure: CraneFigure {
    @own_figures.has(figure) == (old @own_figures.has(figure) or box_of(figure) == field)
  }

  edit entry = @entry(field)
  entry = text
  if CraneFigure.all.first_where(it => box_of(it) == field) is some(figure) { @make_own(figure) }
}

pub fn Draft.make_own(edit self, figure: CraneFigure) {
  // No box changes, and no other figure becomes hers.
  claim identical(self, Draft { ..old self, own_figures: @own_figures })
  claim every other: CraneFigure {
    @own_figures.has(other) == (old @own_figures.has(other) or other == figure)
  }

  if not @own_figures.has(figure) { @own_figures.push(figure) }
}

pub table box_of(figure: CraneFigure) -> Field {
  :spread     => :spread
  :front      => :front
  :rear       => :rear
  :pad        => :pad
  :tail_swing => :tail_swing
  :hook       => :hook
}

pub fn Field.label(self) -> Text {
  match self {
    :ratio => "Scale"
    :setup => "Setup name"
    :spread => "Outrigger spread"
    :front => "Pin to front pads"
    :rear => "Pin to rear pads"
    :pad => "Pad size"
    :tail_swing => "Tail swing radius"
    :hook => "Hook block"
    :limit => "Plan up to"
    :radius(line) => "Radius {line + 1}"
    :capacity(line) => "Capacity {line + 1}"
    :load_name(line) => "Load {line + 1} name"
    :weight(line) => "Load {line + 1} weight"
    :rigging(line) => "Load {line + 1} rigging"
    :needed(line) => "Load {line + 1} needed radius"
  }
}

test "each field has a box of its own" {
  fields: List<Field> = [
    :ratio, :setup, :spread, :front, :rear, :pad, :tail_swing, :hook, :limit, :radius(0),
    :capacity(0), :load_name(0), :weight(0), :rigging(0), :needed(0),
  ]
  var draft = Draft.blank()
  for field in fields { draft.set(field, field.label()) }

  expect fields.all(field => draft.entry(field) == field.label())
}
