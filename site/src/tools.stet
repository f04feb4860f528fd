// The panel that has the tools and the plate's settings.
import ./candle
import ./geometry { in_mm }
import ./sampling { Detail }
import ./studio

pub view Tools() {
  <aside class="panel tools" aria-label="Tools">
    <PlateSettings/>
  </aside>
}

view PlateSettings() {
  <section>
    <h2>"Plate"</h2>
    <DetailChoice/>
    <label>
      <input
        type="checkbox"
        role="switch"
        checked={candle.is_swaying}
        on.change={candle.toggle_sway()}
      />
      "Sway the candle"
    </label>
  </section>
}

pub view DetailChoice() {
  <div class="segmented" role="group" aria-label="Detail">
    for detail in Detail.all {
      <button
        aria-pressed={detail == studio.detail}
        data-tip="A scratch every {in_mm(detail.spacing)} mm"
        on.click={studio.set_detail(detail)}
      >
        {detail.title}
      </button>
    }
  </div>
}
