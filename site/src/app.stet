import icons { Icon }
import site
import widgets/toasts
import widgets/tooltips
import ./board { Board }
import ./drawing/ground
import ./drawing/shading
import ./panels/chair_form { ChairForm }
import ./panels/legend { Legend }
import ./panels/report { Report }

const config = site.Config { base: "./", wasm: ["site/src/rules/survey"] }

view Page() {
  <div class="app">
    <header class="masthead">
      <Icon name={icons.sprout}/>
      <hgroup>
        <h1>"Patio Within Reach"</h1>
        <p>"See where your wheelchair can go, and which soil you can reach."</p>
      </hgroup>
    </header>
    <main>
      <ChairForm/>
      <section class="workbench" aria-label="Your patio"><Board/><Legend/></section>
      <Report/>
    </main>
    <ground.Textures/>
    <shading.Textures/>
    <toasts.ToastList/>
    <tooltips.Tooltips/>
  </div>
}
