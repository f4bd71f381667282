import ../art/arm_art { ArmArt }
import ../art/arm_shape { Arm }
import ../art/base_art { BaseArt }
import ../art/base_shape { Base }
import ../rules/plan { Plan }

pub view Stage(plan: Plan) {
  live base = Base(plan)
  live arm = Arm(plan)
  live frame = @arm.bounds().grown(@base.bounds().width / 1.5)

  <svg
    class="stage"
    role="img"
    aria-label="The paper crane"
    viewBox="{@frame.x} {@frame.y} {@frame.width} {@frame.height}"
  >
    <BaseArt base={@base}/>
    <ArmArt arm={@arm} plan={plan}/>
  </svg>
}
