import icons { Icon }
import ./hand
import ./marks/stroke { Crayon, Tip }

pub view CrayonBox() {
  <section class="tools" aria-label="Crayon box">
    <div class="crayons" role="group" aria-label="Color">
      for crayon in Crayon.all {
        <button
          class="plain crayon"
          aria-label={crayon.label}
          aria-pressed={crayon == hand.crayon and hand.tool != :eraser}
          on.click={hand.pick_crayon(crayon)}
        >
          <span style.background-color={crayon.color}></span>
        </button>
      }
    </div>
    <div class="tips" role="group" aria-label="Tip">
      for tip in Tip.all {
        <button
          class="plain tip"
          aria-label={tip.label}
          data-tip={tip.label}
          aria-pressed={tip == hand.tip and hand.tool == :crayon}
          on.click={hand.pick_tip(tip)}
        >
          <span style.width="{tip.width}px" style.background-color={hand.crayon.color}></span>
        </button>
      }
      <div class="pair">
        <button
          class="plain tip"
          aria-label="Eraser"
          data-tip="Eraser"
          data-tip-keys="E"
          aria-pressed={hand.tool == :eraser}
          on.click={hand.toggle_eraser()}
        >
          <Icon name={icons.eraser}/>
        </button>
        <button
          class="plain tip bucket"
          aria-label="Bucket"
          data-tip="Bucket"
          data-tip-keys="B"
          aria-pressed={hand.tool == :bucket}
          style.fill={hand.crayon.color}
          on.click={hand.pick_bucket()}
        >
          <Icon name={icons.paint_bucket}/>
        </button>
      </div>
    </div>
  </section>
}
