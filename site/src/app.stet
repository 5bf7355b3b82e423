import widgets/shortcuts
import widgets/tooltips { Tooltips }
import ./commands { Commands }
import ./crayon_box { CrayonBox }
import ./kinds { Kinds }
import ./stage { Stage }
import ./timeline { Timeline }
import ./wardrobe

view Page() {
  var keys = shortcuts.Listener()

  <main
    class="studio light"
    on.keydown={if @keys.press(event, commands.keys) is some(command) { commands.run(command) }}
  >
    <header>
      <hgroup>
        <h1>"Doodles That Hang On"</h1>
        <p>"Draw on the buffalo. It has to wear whatever you make."</p>
      </hgroup>
      <Commands/>
    </header>
    <div class="stage">
      <Stage/>
      <p class="remark" role="status">
        if not wardrobe.remark.label.is_empty() { <b>"{wardrobe.remark.label} "</b> }
        <q>{wardrobe.remark.grumble}</q>
      </p>
    </div>
    <CrayonBox/>
    <Timeline/>
    <Kinds/>
    <Tooltips/>
  </main>
}
