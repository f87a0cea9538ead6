// Copy link, for sending a wild cave to a friend.
import browser
import icons { Icon }
import router

type Copying = not_asked | copied | refused(link: Text)

pub view Share() {
  var copying = Copying.not_asked

  fn copy_link() {
    link = "{window.origin}{router.url}"
    @copying = :not_asked
    @copying = if await Clipboard.write(link) { :copied } else { :refused(link) }
  }

  <div class="share">
    <button class="small" on.click={await copy_link()}><Icon name={icons.link}/>"Copy link"</button>
    <small role="status">
      if @copying == :copied { "Link copied." }
    </small>
  </div>
  if @copying is :refused(link) {
    <p class="by-hand" role="alert">
      "This browser wouldn't copy it. The link is " <span>{link}</span>
    </p>
  }
}
