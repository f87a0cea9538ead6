// In a narrow window the news is under the buttons, and may be out of sight. So the newest thing
// that it has to say of the game is repeated along the foot of the picture.
import ./session
import ./words

fn newest() -> Text? {
  if session.hint is some(hint) { return words.advice(hint) }
  if session.outcome == :bats_shut_in { return words.shut_in }
  if session.dropped.is_empty() { none } else { words.offer(session.dropped.size) }
}

// A screen reader hears this from the news.
pub view Headline() {
  if newest() is some(text) {
    <div class="headline" class.shut={session.outcome == :bats_shut_in} aria-hidden="true">
      <p>{text}</p>
    </div>
  }
}
