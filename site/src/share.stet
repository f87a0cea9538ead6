// Copy link and Copy game, for sending a wild cave to a friend.
import browser
import icons { Icon }
import ./link { address, write_rains }
import ./session
import ./travel
import ./wild/name { Name }

// `rains` are those in the link, which has none if it's for the cave alone.
data Copying { link: Text, rains: Text, is_refused: Bool }

pub view Share(name: Name) {
  var latest: Copying? = none
  live rains = if travel.is_waiting { "" } else { write_rains(session.moves) }

  // A link to a game that has since changed is no longer spoken of.
  live copying = if @latest?.rains == "" or @latest?.rains == @rains { @latest } else { none }

  fn copy_link(rains: Text) {
    link = "{window.origin}{address(name, rains)}"
    @latest = none
    is_copied = await Clipboard.write(link)
    @latest = Copying { link, rains, is_refused: not is_copied }
  }

  <div class="share">
    <button class="small" on.click={await copy_link("")}>
      <Icon name={icons.link}/>"Copy link"
    </button>
    <button class="small" disabled={@rains.is_empty()} on.click={await copy_link(@rains)}>
      <Icon name={icons.droplets}/>"Copy game"
    </button>
    <small role="status">
      if @copying is some(copying) and not copying.is_refused {
        if copying.rains.is_empty() { "Link copied." } else { "Game copied." }
      }
    </small>
  </div>
  if @copying is some(copying) and copying.is_refused {
    <p class="by-hand" role="alert">
      "This browser wouldn't copy it. The link is " <span>{copying.link}</span>
    </p>
  }
}
