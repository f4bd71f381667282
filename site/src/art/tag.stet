// The label that each piece carries once it's cut out. It's the same size at every scale, so even a
// tiny crane names its setup and says what it's good for.
import ../rules/plan { Plan }
import ../rules/wording
import ./colors { crane_yellow, warning_red }
import ./geometry { Rect }
import ./lettering
import ./pen { Block, Words }

pub const tag_padding = 1.0

const name_size = 2.9
const doubt_size = 2.6
const line_height = 3.6
const banner_height = 5.0

// `doubts` are lines in red, about figures that shouldn't be believed.
pub data Tag { width: F64, name: List<Text>, facts: List<Text>, doubts: List<Text> = [] }

pub fn Tag.new(plan: Plan, width: F64, facts: [Text]) -> Tag {
  var tag = Tag { width, name: lettering.wrap(plan.setup_name, name_size, width), facts }
  for flag in wording.fictional_flags(plan.fictional) { tag.add_doubt(flag) }

  tag
}

pub fn Tag.add_doubt(edit self, phrases: [Text]) {
  @doubts.append(lettering.wrap_phrases(phrases, doubt_size, @width))
}

pub fn Tag.height(self) -> F64 { baseline(@name.size + @facts.size + @doubts.size - 1) + 1.0 }

fn baseline(line: Int) -> F64 { banner_height + F64(line + 1) * line_height }

pub view TagArt(tag: Tag, x: F64, y: F64) {
  <g class="tag" transform="translate({x} {y})">
    <Block
      at={Rect { x: 0.0, y: 0.0, width: tag.width, height: banner_height }}
      rx="1"
      fill={crane_yellow}
    />
    <Words
      text="PLANNING AID ONLY · not a lift plan"
      x={tag.width / 2.0}
      y={3.5}
      room={tag.width - 2.0}
      is_bold
      anchor={:middle}
    />
    for i, line in tag.name key i {
      <Words
        text={line}
        x={0.0}
        y={baseline(i)}
        size={name_size}
        room={tag.width}
        is_bold
        class="setup"
      />
    }
    for i, fact in tag.facts key i {
      <Words text={fact} x={0.0} y={baseline(tag.name.size + i)} room={tag.width} class="fact"/>
    }
    for i, line in tag.doubts key i {
      <Words
        text={line}
        x={0.0}
        y={baseline(tag.name.size + tag.facts.size + i)}
        size={doubt_size}
        is_bold
        color={warning_red}
        class="doubt"
      />
    }
  </g>
}
