import ../art/base_art { BaseArt }
import ../art/base_shape { Base }
import ../rules/plan { Plan }

pub view Stage(plan: Plan) {
  live base = Base(plan)
  live frame = @base.bounds().grown(10.0)

  <svg
    class="stage"
    role="img"
    aria-label="The paper crane"
    viewBox="{@frame.x} {@frame.y} {@frame.width} {@frame.height}"
  >
    <BaseArt base={@base}/>
  </svg>
}
