import icons { Icon }
import site
import widgets/dialog
import widgets/toasts
import widgets/tooltips
import ./drawing/sheet { Sheet }
import ./panels/checklist { Checklist, Verdict }
import ./panels/hints { Hints }
import ./panels/holes { Holes }
import ./panels/inputs { PointInputs, PoseInputs, ShopInputs }
import ./panels/mounting { MountingInputs }
import ./panels/obstacles { ObstacleInputs }
import ./panels/timeline { Timeline }
import ./panels/toolbar { Toolbar }
import ./rules/shelf
import ./state/commands
import ./state/editor
import ./state/focus

const config = site.Config { base: "./" }

// Every file for the shop goes through the one function that refuses a design that isn't accepted.
claim never uses Files.download except [holes.download]

// An earlier design is removed only after a yes.
claim before shelf.Shelf.remove(_, _) { dialog.confirm returned true }

view Page() {
  <div
    class="app"
    on.keydown={commands.press(event)}
    on.mousedown={focus.press(event)}
    on.mouseup={focus.release()}
  >
    <header>
      <h1><Icon name={icons.armchair}/>"Footrest Linkage Designer"</h1>
      <Toolbar/>
    </header>
    <main class="bench">
      <Sheet/>
      <Timeline/>
    </main>
    <aside class="inputs" aria-label="Design">
      <PoseInputs/>
      <PointInputs/>
      <Hints/>
      <ShopInputs/>
      <ObstacleInputs/>
      <MountingInputs/>
    </aside>
    <aside class="report" aria-label="Report">
      <Verdict/>
      <Checklist/>
      if editor.built is some(study) { <Holes study={study}/> }
    </aside>
    <dialog.ConfirmDialog/>
    <toasts.ToastList/>
    <tooltips.Tooltips/>
  </div>
}
