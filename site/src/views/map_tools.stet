// What can be done with the map itself, apart from playing it.
import browser
import icons { Icon }
import router
import ../play
import ../words
import ../workshop

pub view MapTools() {
  <div class="map-tools">
    <button on.click={workshop.edit_a_copy()}><Icon name={icons.square_pen}/>"Edit a copy"</button>
    if play.outing.place is :homemade(_) { <CopyLink key={play.outing.place}/> }
  </div>
}

type Copying = untried | copied | refused(link: Text)

view CopyLink() {
  var copying = Copying.untried

  action copy_link() {
    skip if running

    link = "{window.origin}{router.url}"
    @copying = :untried
    @copying = if await Clipboard.write(link) { :copied } else { :refused(link) }
    if @copying == :copied { Window.scroll_into_view("link-news") }
  }

  <button on.click={copy_link()}><Icon name={icons.link}/>"Copy link"</button>
  <p id="link-news" role="status">
    if @copying == :copied { {words.link_copied} }
  </p>
  if @copying is :refused(link) {
    <label>
      {words.link_not_copied}
      <input readonly autofocus value={link} on.mount={element.select()}/>
    </label>
  }
}
