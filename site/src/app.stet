import ./candle
import ./examples { Example }
import ./stage { Stage }
import ./studio

view Page() {
  <div class="app dark">
    <header>
      <h1>"Glints Scratched in Gold"</h1>
      for example in Example.all {
        <button on.click={studio.open_example(example)}>{example.title}</button>
      }
      <button aria-pressed={candle.is_swaying} on.click={candle.toggle_sway()}>"Sway"</button>
    </header>
    <main><div class="room"><Stage/></div></main>
  </div>
}
