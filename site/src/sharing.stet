// Links that carry a design and its challenge.
import browser
import icons { Icon }
import router
import widgets/toasts
import ./link { named_by, word_for }
import ./notation
import ./workbench

task open_link {
  text = router.query("design") else return
  if notation.parse(text) is some(design) {
    challenge = named_by(router.query("challenge") else "")?.challenge else workbench.challenge
    workbench.open(design, challenge)
  } else {
    toasts.show("The design in that link couldn't be read.", kind: :error)
  }

  // Otherwise a reload would put the link's design back over any later edits.
  router.replace("/")
}

action copy_link() {
  skip if running

  var query = "design={notation.write(workbench.design)}"
  if word_for(workbench.challenge) is some(word) { query.add("&challenge={word}") }
  link = "{window.location.origin}/?{query}"
  if await Clipboard.write(link) {
    toasts.show("A link to this design has been copied.", kind: :success)
  } else {
    toasts.show("This browser wouldn't copy the link, which is {link}", duration: 0s)
  }
}

pub view ShareButton() {
  <button
    class="ghost icon"
    aria-label="Copy a link"
    data-tip="Copy a link to this design"
    on.click={copy_link()}
  >
    <Icon name={icons.link}/>
  </button>
}
