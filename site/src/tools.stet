// The panel that has the tools and the plate's settings.
import icons { Icon }

import ./candle
import ./depth_steps { DepthStep }
import ./drawing { max_stroke_depth }
import ./geometry { in_mm, per_mm }
import ./hand { Tool }
import ./sampling { Detail }
import ./side_view { SideView }
import ./slider { Slider }
import ./studio
import ./wording

pub view Tools() {
  <aside class="panel tools" aria-label="Tools">
    <section class="draw">
      <h2>"Draw"</h2>
      <div class="tool-grid" role="group" aria-label="Tool">
        for tool in Tool.all {
          <button class="ghost" aria-pressed={tool == hand.tool} on.click={hand.choose(tool)}>
            <ToolIcon tool={tool}/>{tool.title}
          </button>
        }
      </div>
      <p class="hint muted">{hand.tool.hint}</p>
    </section>
    <NextStroke/>
    <PlateSettings/>
    <section>
      <h2>"From the side"</h2>
      <SideView/>
    </section>
  </aside>
}

view ToolIcon(tool: Tool) {
  match tool {
    :pen => <Icon name={icons.pen_line}/>
    :line => <Icon name={icons.slash}/>
    :box => <Icon name={icons.square}/>
    :ring => <Icon name={icons.circle}/>
    :star => <Icon name={icons.star}/>
    :move => <Icon name={icons.mouse_pointer_2}/>
    :erase => <Icon name={icons.eraser}/>
    :light => <Icon name={icons.flame}/>
  }
}

view NextStroke() {
  <section>
    <h2>"Next stroke"</h2>
    <Slider
      label="Draw at"
      reading={wording.depth(hand.depth)}
      limit={max_stroke_depth}
      step={per_mm}
      setting={hand.depth}
      on.slide={hand.set_depth(value)}
    />
    <label>
      <input
        type="checkbox"
        role="switch"
        checked={hand.draws_solid}
        on.change={hand.set_solid(checked)}
      />
      "Make loops solid"
    </label>
  </section>
}

view PlateSettings() {
  <section>
    <h2>"Plate"</h2>
    <DetailChoice/>
    <StepChoice/>
    <label>
      <input
        type="checkbox"
        role="switch"
        checked={candle.is_swaying}
        on.change={candle.toggle_sway()}
      />
      "Sway the candle"
    </label>
  </section>
}

pub view DetailChoice() {
  <div class="segmented" role="group" aria-label="Detail">
    for detail in Detail.all {
      <button
        aria-pressed={detail == studio.settings.detail}
        data-tip="A scratch every {in_mm(detail.spacing)} mm"
        on.click={studio.set_detail(detail)}
      >
        {detail.title}
      </button>
    }
  </div>
}

pub view StepChoice() {
  <div class="step-choice">
    <span aria-hidden="true">"Depth steps"</span>
    <div class="segmented" role="group" aria-label="Depth steps">
      for step in DepthStep.all {
        <button
          aria-pressed={step == studio.settings.step}
          data-tip={
            if step == :exact {
              "Every depth as it's drawn"
            } else {
              "Depths go to the nearest {step.title}"
            }
          }
          on.click={studio.set_depth_step(step)}
        >
          {step.title}
        </button>
      }
    </div>
  </div>
}
