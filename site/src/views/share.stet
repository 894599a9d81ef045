// The link to a draft, to copy.
import icons { Icon }
import widgets/dialog { Dialog }

pub view Share(link: Str, on.close) {
  var outcome = ""

  action copy_link() {
    skip if running

    @outcome = if await Clipboard.write(link) {
      "Copied."
    } else {
      "This browser wouldn't copy it. Select the link, and copy it yourself."
    }
  }

  <Dialog class="share" aria-label="Share" on.close={on.close()}>
    <h2>"Share"</h2>
    <p>"This link holds the whole garage, as it is now. Later edits need a new link."</p>
    <textarea aria-label="Link" readonly value={link}></textarea>
    <footer>
      <p role="status">{@outcome}</p>
      <button on.click={on.close()}>"Done"</button>
      <button class="primary" autofocus on.click={copy_link()}>
        <Icon name={icons.clipboard_copy}/>"Copy link"
      </button>
    </footer>
  </Dialog>
}
