// The panel beside the sea, which accounts for the bottles and the friendships.
import widgets/tabs
import ./album
import ./bottle_list { BottleList }
import ./island_list { IslandList }
import ./news
import ./play

table Book | title: Str {
  islands  | "Islands"
  bottles  | "Bottles"
}

pub view PostOffice() {
  var open_book = Book.islands
  live tally = play.ledger.tally

  <aside aria-label="Post office">
    if album.has_failed {
      <p class="alert warning" role="alert">"This browser isn't saving your seas."</p>
    }
    <dl class="tally">
      <div><dt>"Launched"</dt><dd>{play.ledger.entries.size.with_commas()}</dd></div>
      <div><dt>"Afloat"</dt><dd>{@tally.afloat.with_commas()}</dd></div>
      <div><dt>"Delivered"</dt><dd>{@tally.delivered.with_commas()}</dd></div>
      <div><dt>"Lost"</dt><dd>{@tally.lost.with_commas()}</dd></div>
    </dl>
    <div class="books">
      <tabs.Tabs
        id="books"
        aria-label="Books"
        items={Book.all}
        selected={@open_book}
        on.select={@open_book = value}
      >
        view label(book) { {book.title} }
      </tabs.Tabs>
      <tabs.Panel id="books" class="book">
        match @open_book {
          :islands => <IslandList/>
          :bottles => <BottleList/>
        }
      </tabs.Panel>
    </div>
    <OpenLetter/>
  </aside>
}

view OpenLetter() {
  <figure class="letter" key={news.letter?.number else 0}>
    if news.letter is some(letter) {
      <figcaption>"From bottle no. {letter.number}"</figcaption>
      <p>"Dear {play.names.shown(letter.to)},"</p>
      <p>{letter.body}</p>
      <p class="signature">"Yours, {play.names.shown(letter.from)}"</p>
    } else {
      <figcaption>"Waiting for the post"</figcaption>
      <p>"When a bottle washes up, you can read its letter here."</p>
    }
  </figure>
}
