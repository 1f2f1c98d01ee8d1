import site
import widgets/dialog
import widgets/toasts
import widgets/tooltips
import ./board { Board }
import ./commands
import ./drawing/ground
import ./drawing/shading
import ./panels/bed_table { BedTable }
import ./panels/chair_form { ChairForm }
import ./panels/legend { Legend }
import ./panels/masthead { Masthead }
import ./panels/report { Report }
import ./panels/toolbar { Toolbar }
import ./state/results
import ./touch

const config = site.Config { base: "./", wasm: ["site/src/rules/survey"] }

view Page() {
  task guard_sliders { touch.guard_sliders() }

  <div class="app" on.keydown={commands.hear(event)}>
    <Masthead/>
    <main>
      <ChairForm/>
      <section class="workbench" aria-label="Your patio"><Toolbar/><Board/><Legend/></section>
      <Report/>
      if results.latest is some(found) { <BedTable beds={found.beds}/> }
    </main>
    <ground.Textures/>
    <shading.Textures/>
    <dialog.ConfirmDialog/>
    <toasts.ToastList/>
    <tooltips.Tooltips/>
  </div>
}
