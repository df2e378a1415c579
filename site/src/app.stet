// Post by Ocean Current: place islands in a circling sea, so that it carries their letters.
import widgets/dialog
import widgets/shortcuts
import widgets/toasts
import widgets/tooltips
import ./double_click
import ./help { Help }
import ./levels_view { Briefing, Stamps }
import ./notice
import ./play
import ./post_office { PostOffice }
import ./rules/game
import ./rules/saved
import ./sea_view { Sea }
import ./session
import ./shelf
import ./toolbar { Toolbar }

// A game's own methods keep its ledger, so these say when the page may swap it for another game.
claim before session.start_over() { dialog.confirm returned true }
claim never uses play.begin except [session.visit, session.start_over, session.play_here]

// A name changes only when the player saves a new one, or as a saved game is read back.
claim never uses game.Game.rename except [play.rename, saved.SavedGame.restored]

// A tab that's waiting leaves storage alone, until it's told to play.
claim never uses Storage.set except [shelf.take_turn, shelf.write]
claim never uses shelf.take_turn except [session.play_here]

view Page() {
  var listener = shortcuts.Listener()

  <div
    class="page light"
    on.mount={double_click.watch_buttons()}
    on.pointerdown={notice.dismiss_on(:press_anywhere)}
    on.keydown={
      if shelf.is_waiting { return }
      if @listener.press(event, toolbar.commands) is some(id) { toolbar.run(id) }
    }
  >
    <header class="masthead">
      <hgroup>
        <h1>"Post by Ocean Current"</h1>
        <p>"The islanders have no boats, but they love to write."</p>
      </hgroup>
      if not shelf.is_waiting {
        <Help/>
        <Stamps/>
      }
    </header>
    if shelf.is_waiting {
      <main class="waiting">
        <p role="status">"The post is running in another tab."</p>
        <button class="primary" on.click={session.play_here()}>"Play here"</button>
      </main>
    } else {
      <main>
        <Briefing/>
        <Sea/>
        <Toolbar/>
      </main>
      <PostOffice/>
    }
    <dialog.ConfirmDialog/>
    <toasts.ToastList/>
    <tooltips.Tooltips/>
  </div>
}
