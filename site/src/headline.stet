// In a narrow window the news is under the buttons, and may be out of sight. So the newest thing
// that it has to say of the game is repeated along the foot of the picture.
import ./play
import ./words

fn newest() -> Text? {
  if play.hint is some(hint) { return words.advice(hint) }
  if play.outcome == :bats_shut_in { return words.shut_in }
  if play.dropped.is_empty() { none } else { words.offer(play.dropped.size) }
}

// A screen reader hears this from the news.
pub view Headline() {
  if newest() is some(text) {
    <div class="headline" class.shut={play.outcome == :bats_shut_in} aria-hidden="true">
      <p>{text}</p>
    </div>
  }
}
