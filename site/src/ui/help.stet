// The keyboard's commands, and the dialog that explains the chart.
import icons { Icon }
import widgets/dialog
import widgets/shortcuts { Command }
import ../sea/hand { Tool }
import ./controls
import ./ocean
import ./viewport

type Action = take_up(Tool) | mend | dismiss | explain

const commands: List<Command<Action>> = [
  Command { id: :take_up(:anchor), label: "Drag the anchor", keys: "a" },
  Command { id: :take_up(:cable), label: "Lay a cable", keys: "c" },
  Command { id: :take_up(:link), label: "Link two cities", keys: "l" },
  Command { id: :mend, label: "Mend every break", keys: "m" },
  Command { id: :dismiss, label: "Cancel, or close the details", keys: "escape" },
  Command { id: :explain, label: "How it works", keys: "?" },
]

var listener = shortcuts.Listener()
var is_open = false

pub fn hear(event: KeyEvent) {
  match @listener.press(event, commands) {
    some(:take_up(tool)) => controls.take_up(tool)
    some(:mend) => ocean.mend_all()
    some(:dismiss) => controls.dismiss()
    some(:explain) => @is_open = true
    none => if viewport.lens.motion_for(event) is some(motion) { viewport.look(motion) }
  }
}

pub view HelpButton() {
  <button
    class="ghost icon"
    aria-label="How it works"
    data-tip="How it works"
    on.click={@is_open = true}
  >
    <Icon name={icons.circle_question_mark}/>
  </button>
}

pub view Help() {
  if not @is_open { return }
  <dialog.Dialog class="help" aria-label="How it works" on.close={@is_open = false}>
    // The focus would otherwise go to the button, and scroll a small window to the end.
    <h2 tabindex="-1" autofocus>"How it works"</h2>
    <div class="pages">
      <p>
        "Each connection works on one strand of every cable along its way, and keeps a backup that "
        "lies in none of the same trenches. Backups share a spare strand whenever no single cut could "
        "call on both. So a protected connection survives any one cut, but two cuts are a gamble."
      </p>
      <ul class="legend">
        <li><span class="sample working"></span>"A strand that carries traffic"</li>
        <li>
          <span class="sample spare"></span>"A spare strand, in the colors of all who share it"
        </li>
        <li><span class="sample free"></span>"A free strand"</li>
        <li><span class="sample hazard"></span>"A cut that would put a connection out"</li>
        <li><span class="sample remedy-cable"></span>"A cable that a remedy names"</li>
      </ul>
      <p>
        "To take a cable by other trenches, press “Move this cable” in its details while no trench is "
        "cut, and draw its new course. It keeps its connections, but any backup that the move makes "
        "unsafe is given up and planned again."
      </p>
      <p>
        "The list of cables says how many of each one’s strands are in use, and marks those that are "
        "full. What you spend is strand-kilometres: each cable’s length times its strands. A cable’s "
        "details set it to 2, 4 or 6 strands, as long as those in use fit."
      </p>
      <p>
        "If a connection has no backup or no route, its details name a remedy: the least length of "
        "cable that needs two more strands. A cable of six gets a twin along the same course instead. "
        "One button adds them all, and that connection has first call on them. It can’t be pressed "
        "while a trench is cut, or if the twins would make more than 30 cables."
      </p>
      <p>
        "Tap a cable or a connection’s name to look inside it. Scroll, pinch or press + and − to "
        "zoom, and move with two fingers, Shift and a drag, or the arrow keys."
      </p>
      <shortcuts.Sheet commands={commands}/>
    </div>
    <button class="primary" on.click={@is_open = false}>"Back to the ocean"</button>
  </dialog.Dialog>
}
