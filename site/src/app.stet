import ./crayon_box { CrayonBox }
import ./stage { Stage }
import ./timeline { Timeline }

view Page() {
  <main class="studio light">
    <header>
      <hgroup>
        <h1>"Doodles That Hang On"</h1>
        <p>"Draw on the buffalo. It has to wear whatever you make."</p>
      </hgroup>
    </header>
    <div class="stage"><Stage/></div>
    <CrayonBox/>
    <Timeline/>
  </main>
}
