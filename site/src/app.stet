import icons { Icon }
import site
import ./drawing/sheet { Sheet }
import ./panels/timeline { Timeline }

const config = site.Config { base: "./" }

view Page() {
  <div class="app">
    <header>
      <h1><Icon name={icons.armchair}/>"Footrest Linkage Designer"</h1>
    </header>
    <main class="bench">
      <Sheet/>
      <Timeline/>
    </main>
  </div>
}
