import test_tabs { css, role, wait }
import ./draft { Draft }
import ./samples { named, timer }
import ./steps {
  follow_link, is_in_view, make, medal_and_best, open_design, run_trials, store_list, text_of,
}

with test_tabs

test "a pass earns a bell that lasts, and leads to the next challenge" {
  tab = open_design("AAAAAB-BBBBBP-97")
  run_trials(tab)
  tab.click("Next challenge")
  expect tab.count(css(".score")) == 0
  tab.reload()
  expect text_of(tab, "[role=tab]:has(.medal)") == "About thirty"
  expect text_of(tab, ".goal") == "Ring the bell on shake 27 to 33 in at least 80% of trials."
  expect text_of(tab, "#histogram .window-label") == "27 to 33"

  run_trials(tab)
  expect text_of(tab, ".long-run") == "In the long run, 68.1% are on time."
  expect tab.count(css("[role=tab] .medal")) == 1 and not tab.is_visible("Next challenge")
}

test "a design that keeps time but breaks the condition doesn't pass" {
  tab = open_design("AAAAAB-BBBBBC-CCCCCD-DDDDDP-75")
  tab.click("Three trays")
  expect text_of(tab, ".condition") == "Not met: Use at most 3 trays."
  run_trials(tab)
  expect text_of(tab, ".outcome") == "This doesn't count. Use at most 3 trays."
  expect tab.count(css(".medal")) == 0 and text_of(tab, ".badge") == "Not passed"
  tab.click("Remove tray A")
  expect text_of(tab, ".condition") == "Met: Use at most 3 trays."
}

test "trials that began under one challenge can't pass another" {
  tab = open_design("AAAAAB-BBBBBP-97")
  tab.click("Clockwork")
  tab.click("Skip to trials")
  wait(1s)
  tab.click("About thirty")
  wait(5s)
  expect tab.count(css(".medal")) == 0 and tab.count(css(".bar")) == 0
}

test "the sixth medal joins the five that another tab earned during its trials" {
  tab = open_design("AAAAAB-BBBBBP-97")
  tab.click("Skip to trials")
  tab.store(
    :local,
    "passed",
    `["three_trays","last_die","restless","clockwork","first_die"]`,
    is_heard: false,
  )
  wait(3s)
  expect text_of(tab, ".outcome") == "Passed. You've rung all six bells!"
  tab.reload()
  expect tab.count(css("[role=tab] .medal")) == 6
}

test "a medal for an unknown challenge is skipped, and the others are shown and kept" {
  tab = open_design("AAAAAB-BBBBBC-CCCCCP-89")
  tab.store(:local, "passed", `["about_thirty","sundial"]`)
  tab.reload()
  expect text_of(tab, "[role=tab]:has(.medal)") == "About thirty"
  tab.click("Three trays")
  run_trials(tab)
  tab.reload()
  expect text_of(tab, "[role=tab]:has(.medal)") == "About thirty | Three trays"
}

test "each of three conditions is shown and named, and an own pass is none of the six bells" {
  set_time_limit(120s)
  tab = open_design("BBBBBB-CCCCCC-PPPPPP-DDDDDD-99")
  five = `"three_trays","last_die","restless","clockwork","first_die"`
  tab.store(:local, "passed", "[{five}]")
  make(tab, Draft {
    name: "Three sharp",
    first: "3",
    last: "3",
    share: "100",
    trays: "3",
    pan: "100",
    no_resting: true,
  })

  run_trials(tab)
  (trays, pan, faces) =
    ("Use at most 3 trays.", "Set the pan to 100 dice.", "Let no face stay in its tray.")
  expect text_of(tab, ".score") == "100.0%" and medal_and_best(tab) == (false, false)
  expect text_of(tab, ".outcome") == "This doesn't count. {trays} {pan} {faces}"
  tab.click("One die more")
  expect text_of(tab, ".condition") == "Not met: {trays} | Met: {pan} | Not met: {faces}"

  follow_link(tab, "BBBBBB-CCCCCC-PPPPPP-100")
  run_trials(tab)
  expect text_of(tab, ".score, .outcome") == "100.0% | Passed."
    and medal_and_best(tab) == (true, true)
  tab.store(:local, "passed", "[{five},\"about_thirty\"]")
  expect tab.count(css("[role=tab] .medal")) == 7 and text_of(tab, ".outcome") == "Passed."
}

test "no own challenge comes next after the sixth" {
  set_time_limit(120s)
  tab = open_design("AAAAAB-BBBBBC-BBBCCD-BBDDDE-EEEEEF-FFFFFG-EFFFFH-HHHHHP-1")
  make(tab, Draft { name: "Seventh", first: "1", last: "2", share: "3" })
  tab.click("The first die")
  run_trials(tab)
  expect text_of(tab, ".outcome") == "Passed." and not tab.is_visible("Next challenge")
}

test "with eighteen challenges of the widest names, the chosen one is in view on any screen" {
  set_time_limit(240s)
  tab = open_design("PPPPPP-1")
  own = List.filled_by(12, index => named(Draft {
    ..timer(index + 10),
    name: "{"W".repeat(22)}{index + 10}",
  }))

  last_name = own[11].name.exact()
  store_list(tab, own)
  tab.click(last_name)
  run_trials(tab)
  shown = ":is(.picker, .challenges [aria-selected=true]) .title"
  for width in [1160, 769, 768, 320, 390] {
    tab.resize(width, 667)
    tab.hover(css("h1"))
    if width == 390 { tab.reload() }
    expect text_of(tab, shown) == last_name and is_in_view(tab, css(shown), width, 667)
    expect not tab.overflows_horizontally(css("html")) and tab.is_visible("New challenge")
  }

  tab.click(css(".picker"))
  expect tab.texts(css("[role=option] .title")).size == 18
  tab.click(role(:option, "The first die"))
  tab.reload()
  expect text_of(tab, shown) == "The first die" and is_in_view(tab, css(shown), 390, 667)
  expect text_of(tab, ".goal").contains("22 to 38")

  // This scrolls far down the page.
  tab.click("Restore test 1")
  expect text_of(tab, shown) == last_name and is_in_view(tab, css(shown), 390, 667)
  expect not tab.bounding_box(css("#board")).overlaps(tab.bounding_box(css(".phone-bar")))
}
