// The page's instructions.
import icons { Icon }
import widgets/dialog
import widgets/shortcuts
import ./rules/names { longest_name }
import ./toolbar

pub view Help() {
  var is_open = false

  <button class="ghost help" on.click={@is_open = true}>
    <Icon name={icons.life_buoy}/>"How to play"
  </button>
  if @is_open {
    <dialog.Dialog aria-labelledby="help-title" on.close={@is_open = false}>
      <h2 id="help-title">"How the post works"</h2>
      <p>"The sea goes round and round, and the islanders trust it with their letters."</p>
      <p>
        <b>"Land bends the current. "</b>
        "Point at the sea, and thin lines show how the tracks would move. Pale water is fast."
      </p>
      <p>
        <b>"Four tiles make a village, "</b>
        "up to eight in a sea. Anything smaller is a bare rock, which steers bottles and never catches them."
      </p>
      <p>
        <b>"Dotted tracks show where letters go. "</b>
        "One ends in an envelope where it meets another village's surf, or in a cross if it goes over the edge."
      </p>
      <p>
        <b>"A village can post from three beaches. "</b>
        "With Add beach, press the marked water beside an island to see the track, and let go to build. "
        "Use it there again to remove the beach. One also goes if you raise its tile, or dig away its shore. "
        "Move beach moves only a village's first."
      </p>
      <p>
        <b>"A letter each way makes pen pals. "</b>
        "They borrow each other's roofs at once, trees after two letters, and flags after three."
      </p>
      <p>
        <b>"Name a village after a friend. "</b>
        "Press Rename beside it in the island list, and type up to {longest_name} characters. "
        "An empty name gives back the original."
      </p>
      <details>
        <summary>"Keys"</summary>
        <p>"On the sea, the arrow keys pick a tile and Enter uses the tool."</p>
        <shortcuts.Sheet commands={toolbar.commands}/>
      </details>
      <footer>
        <button class="primary" on.click={@is_open = false}>"Back to the sea"</button>
      </footer>
    </dialog.Dialog>
  }
}
