// Post by Ocean Current: place islands in a circling sea, so that it carries their letters.
import widgets/dialog
import widgets/shortcuts
import widgets/toasts
import widgets/tooltips
import ./help { Help }
import ./levels_view { Briefing, Stamps }
import ./play
import ./post_office { PostOffice }
import ./sea_view { Sea }
import ./session
import ./toolbar { Toolbar }

// A game's own methods keep its ledger, so these say when the page may swap it for another game.
claim before session.start_over() { dialog.confirm returned true }
claim never uses play.begin except [session.visit, session.start_over, session.follow_restart]

view Page() {
  var listener = shortcuts.Listener()

  <div
    class="page light"
    on.keydown={if @listener.press(event, toolbar.commands) is some(id) { toolbar.run(id) }}
  >
    <header class="masthead">
      <hgroup>
        <h1>"Post by Ocean Current"</h1>
        <p>"The islanders have no boats, but they love to write."</p>
      </hgroup>
      <Help/>
      <Stamps/>
    </header>
    <main>
      <Briefing/>
      <Sea/>
      <Toolbar/>
    </main>
    <PostOffice/>
    <dialog.ConfirmDialog/>
    <toasts.ToastList/>
    <tooltips.Tooltips/>
  </div>
}
