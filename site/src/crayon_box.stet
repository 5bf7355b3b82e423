import ./hand
import ./stroke { Crayon, Tip }

pub view CrayonBox() {
  <section class="tools" aria-label="Crayon box">
    <div class="crayons" role="group" aria-label="Color">
      for crayon in Crayon.all {
        <button
          class="plain crayon"
          aria-label={crayon.label}
          aria-pressed={crayon == hand.crayon}
          on.click={hand.pick_crayon(crayon)}
        >
          <span style.background-color={crayon.color}></span>
        </button>
      }
    </div>
    <div class="tips" role="group" aria-label="Tip">
      for tip in Tip.all {
        <button
          class="plain tip"
          aria-label={tip.label}
          aria-pressed={tip == hand.tip}
          on.click={hand.pick_tip(tip)}
        >
          <span style.width="{tip.width}px" style.background-color={hand.crayon.color}></span>
        </button>
      }
    </div>
  </section>
}
