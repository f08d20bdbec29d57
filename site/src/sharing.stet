// Links that carry a challenge, with a design or without one.
import browser
import icons { Icon }
import router
import url
import widgets/toasts
import ./choice
import ./design { Design }
import ./link { Sent, challenge_in, query_for }
import ./notation
import ./workbench

task open_link {
  query = router.url.cut('#').0.cut('?').1 else return
  sent = challenge_in(query)
  if url.find_param(query, "design") is some(text) {
    open_with_design(text, sent)
  } else {
    match sent {
      :nothing => return
      :unknown | :refused => say_unreadable("challenge")
      :challenge(named) => _ = choice.take_on(named, :link)
    }
  }

  // Otherwise a reload would put the link's design and challenge back over any later changes.
  router.replace("/")
}

fn open_with_design(text: Str, sent: Sent) {
  design = notation.parse(text) else return say_unreadable("design")
  match sent {
    :nothing | :unknown => workbench.load(design)
    :refused => say_unreadable("challenge")
    :challenge(named) => if choice.take_on(named, :link_with_design) { workbench.load(design) }
  }
}

fn say_unreadable(part: Str) {
  toasts.show("The {part} in that link couldn't be read.", kind: :error)
}

action copy_link(design: Design?) {
  skip if running

  link = "{window.location.origin}/?{query_for(choice.chosen, design)}"
  subject = if design is none { "this challenge, without your design," } else { "this design" }
  if await Clipboard.write(link) {
    toasts.show("A link to {subject} has been copied.", kind: :success)
  } else {
    toasts.show("This browser wouldn't copy the link, which is {link}", duration: 0s)
  }
}

pub view ShareButton() {
  <button
    class="ghost icon"
    aria-label="Copy a link"
    data-tip="Copy a link to this design"
    on.click={copy_link(workbench.design)}
  >
    <Icon name={icons.link}/>
  </button>
}

pub view CopyChallengeButton() {
  <button class="small ghost" on.click={copy_link(none)}>
    <Icon name={icons.send}/>"Copy this challenge"
  </button>
}
