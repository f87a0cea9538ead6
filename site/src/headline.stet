// In a narrow window the news is under the buttons, and may be out of sight. So the newest thing
// that it has to say of the game is repeated along the foot of the picture.
import ./news
import ./session

// A screen reader hears this from the news.
pub view Headline() {
  if news.current.headline is some(text) {
    <div class="headline" class.shut={session.outcome == :bats_shut_in} aria-hidden="true">
      <p>{text}</p>
    </div>
  }
}
