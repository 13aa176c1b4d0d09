import browser
import ./show

view Page() {
  <main>
    <div class="stage">
      <canvas
        class="sea"
        role="img"
        aria-label="The sea"
        on.mount={await show.run(element)}
      ></canvas>
    </div>
  </main>
}
