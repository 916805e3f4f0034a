// What the page does, and what its words mean.
import widgets/dialog
import widgets/shortcuts
import ../rules/frame { pivot_margin }
import ../rules/hazards { stiff_leverage }
import ../rules/travel { locking_leverage }
import ../state/commands

pub view Help(on.close) {
  <dialog.Dialog class="help" aria-label="How it works" on.close={on.close()}>
    <h2>"How it works"</h2>
    <ol>
      <li>
        <b>"Place the three poses."</b>
        " Drag one to move it, or its knob to tilt it. The arrow keys move a handle or pan the"
        " drawing, whichever has the focus, and go further with Shift."
      </li>
      <li>
        <b>"Choose points A and B,"</b>
        " where the links join the footrest's bracket. Each is in three places, and the center of"
        " the circle through those is its fixed pivot."
      </li>
      <li>
        <b>"Add the chair's frame."</b>
        " Nothing that moves may go into an obstacle, and both pivots have to be {pivot_margin} mm"
        " inside the mounting area, if one is set."
      </li>
      <li>
        <b>"Read the checks."</b>
        " All four hole spacings are first rounded to the drilling step, or to 1/16 in if they're in"
        " inches, so what's drawn and checked is what the shop would make."
      </li>
    </ol>
    <p>
      "A design is accepted if turning the driven link one way takes the footrest through the poses"
      " in order, with no lock, no strike, and no need to take it apart. A pinch is a warning."
    </p>
    <p>
      "Leverage is the angle between the bracket's holes and the link that isn't driven. The linkage"
      " is stiff under {stiff_leverage}°, and locks at {locking_leverage}°."
    </p>
    <shortcuts.Sheet commands={commands.all}/>
    <button class="primary" on.click={on.close()}>"Close"</button>
  </dialog.Dialog>
}
