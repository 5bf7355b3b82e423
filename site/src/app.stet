import ./crayon_box { CrayonBox }
import ./kinds { Kinds }
import ./stage { Stage }
import ./timeline { Timeline }
import ./wardrobe

view Page() {
  <main class="studio light">
    <header>
      <hgroup>
        <h1>"Doodles That Hang On"</h1>
        <p>"Draw on the buffalo. It has to wear whatever you make."</p>
      </hgroup>
    </header>
    <div class="stage">
      <Stage/>
      <p class="remark" role="status">
        if not wardrobe.remark.label.is_empty() { <b>"{wardrobe.remark.label} "</b> }
        <q>{wardrobe.remark.grumble}</q>
      </p>
    </div>
    <CrayonBox/>
    <Timeline/>
    <Kinds/>
  </main>
}
