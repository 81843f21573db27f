// The dialog that explains the game, and lists its keys.
import widgets/dialog
import widgets/shortcuts
import ./keys

var is_open = false

pub fn open() { @is_open = true }

pub view Help() {
  if not @is_open { return }
  <dialog.Dialog class="help" aria-labelledby="help-title" on.close={@is_open = false}>
    <h2 id="help-title" tabindex="-1" autofocus>"How to play"</h2>
    <p>
      "Inside each panel, six hidden cords join its six inputs to its six outputs, one to one. "
      "The wiring never changes. Find all eighteen cords from the calls in the notebook."
    </p>
    <Example/>
    <ol>
      <li>
        <strong>"Trace a call."</strong>
        " It leaves one panel and enters the next at the same number. "
        "Going backward, it enters at an output and leaves by an input."
      </li>
      <li>
        <strong>"Tick what must be."</strong>
        " If only one of a call’s cords is missing, it has to close the gap. "
        "Tick its cell, or drag it into place on the drawing."
      </li>
      <li>
        <strong>"Cross what can’t be."</strong>
        " On the later shifts, two missing cords must meet at one number. "
        "If either can’t use a number, cross that number out for the other."
      </li>
    </ol>
    <p>
      "You never need to guess. Each call tells you something once you’ve used those above it, "
      "and on the later shifts it pays to go back to the unfinished ones."
    </p>
    <p>
      <strong>"The logbook"</strong>
      " lists the notebooks that you’ve begun or solved, and opens any by its number. "
      "Each hint counts once when it appears, and a notebook keeps the count from when you first "
      "solved it: none makes it “unaided”. A seal then shows beside its number, and “Play No.” "
      "skips it. Games from before the logbook say “hints not recorded”. "
      "“Give up” rubs out a begun notebook’s marks and takes it off the list, though its hints "
      "still count if you play it again."
    </p>
    <details>
      <summary>"Keyboard"</summary>
      <p>"In a grid, the arrow keys move, T ticks and X crosses."</p>
      <shortcuts.Sheet commands={keys.commands}/>
    </details>
    <footer>
      <button class="primary" on.click={@is_open = false}>"To the switchboard"</button>
    </footer>
  </dialog.Dialog>
}

view Example() {
  <figure>
    <svg viewBox="0 0 440 96" aria-hidden="true">
      <g class="panel-red">
        <rect x="70" y="4" width="130" height="88" rx="7"/>
        <path class="known" d="M90 28C135 34 135 76 180 68"/>
      </g>
      <g class="panel-blue">
        <rect x="220" y="4" width="130" height="88" rx="7"/>
        <path class="missing" d="M240 68C285 76 285 34 330 28"/>
      </g>
      <path class="wire" d="M50 28H90M180 68H240M330 28H370"/>
      <text x="26" y="28">"line 2"</text>
      <text x="395" y="28">"baker"</text>
      for (x, y, number) in [(90, 28, 2), (180, 68, 5), (240, 68, 5), (330, 28, 2)] key x {
        <circle cx={x} cy={y} r="12"/>
        <text x={x} y={y}>"{number}"</text>
      }
    </svg>
    <figcaption>
      "Line 2 went through red and then blue, and rang the baker, who is number 2. "
      "If you know red 2→5, you can tick blue 5→2."
    </figcaption>
  </figure>
}
