// The notices about a save that can't be read, and about one that's been kept and can be.
import ../kept
import ../questions
import ../sight

pub view SaveNotices() {
  if kept.shows_unread_notice {
    <Notice words="Your saved work couldn't be read, so this is a new game. The old save has been kept.">
      <button class="ghost" on.click={kept.dismiss_unread_notice()}>"Dismiss"</button>
    </Notice>
  }
  if kept.offers.first() is some(oldest) {
    <Notice key={oldest} words={offer(kept.offers.size)}>
      <button on.click={await questions.ask(:bring_back(oldest))}>"Bring it back"</button>
      <button class="ghost" on.click={kept.dismiss_offers()}>"Dismiss"</button>
    </Notice>
  }
}

view Notice(words: Str, children: view()) {
  <div class="alert warning" role="alert" on.mount={sight.show_notices()}>
    <p>{words}</p>
    <div class="answers">children()</div>
  </div>
}

fn offer(saves: Int) -> Text {
  if saves == 1 {
    "An old save was kept, and can be read now."
  } else {
    "{saves} old saves were kept, and can be read now. The oldest comes first."
  }
}
