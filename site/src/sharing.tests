import test_tabs { css, open_tab }
import ./draft { Draft }
import ./samples { egg_timer }
import ./steps {
  chosen_name, copy_by, faces_on, make, medal_and_best, open_design, own_names, run_trials,
  shown_and_saved, text_of,
}

with test_tabs

test "a copied link opens the same design and challenge for a friend" {
  tab = open_design("AAAABB-BBBBBP-42")
  tab.click("Clockwork")
  friend = open_tab(copy_by(tab, "Copy a link"), browser: "friend")
  expect faces_on(friend, "AB") == [5, 6] and friend.is_visible("42 dice")
  expect text_of(friend, ".goal").contains("29 to 31")

  friend.click("One die more")
  friend.reload()
  expect friend.is_visible("43 dice")
}

test "undo brings back the design that a link replaced" {
  tab = open_design("AAAAAP-7")
  tab.visit("/?design=PPPPPP-9")
  expect tab.is_visible("9 dice")
  tab.click("Undo")
  expect tab.is_visible("7 dice")
}

test "a broken link says so, and leaves the design alone" {
  tab = open_design("AAAAAP-7")
  tab.visit("/?design=AAAAAB-9")
  expect tab.is_visible("The design in that link couldn't be read.") and tab.is_visible("7 dice")
}

test "a broken link leaves the challenge alone, also after a reload" {
  tab = open_design("AAAAAP-7")
  tab.visit("/?design=AAAAAB-9&challenge=clockwork")
  expect tab.is_visible("The design in that link couldn't be read.")
  expect text_of(tab, ".goal").contains("25 to 35 in at least 80%") and tab.is_visible("7 dice")
  tab.reload()
  expect text_of(tab, ".goal").contains("25 to 35 in at least 80%") and tab.is_visible("7 dice")
}

test "however a link is broken, and whatever its challenge, nothing shown or saved changes" {
  set_time_limit(120s)
  tab = open_design("AAAAAP-7")
  before = shown_and_saved(tab)
  design = each("", "AAAAAP", "AAAAP-9", "AAAAAQ-9", "AAAAAP-101", "AAAAAP-".repeat(9) + "9")
  for word in ["about_thirty", "three_trays", "last_die", "restless", "clockwork", "first_die"] {
    tab.visit("/?challenge={word}&design={design}")
    expect tab.is_visible("The design in that link couldn't be read.")
    expect shown_and_saved(tab) == before
  }
}

test "a whole design with an unknown challenge opens under the one that's chosen" {
  tab = open_design("AAAAAP-7")
  tab.click("Clockwork")
  tab.visit("/?design=PPPPPP-9&challenge=sundial")
  expect tab.is_visible("9 dice") and text_of(tab, ".goal").contains("29 to 31")
}

test "a friend gets a challenge's exact name and terms, no medal, and a design only if it's sent" {
  set_time_limit(120s)
  tea = "Tea & <b>50%</b> #é?"
  tab = open_design("AAAAAB-BBBBBP-50")
  make(tab, Draft { ..egg_timer, name: tea })
  run_trials(tab)
  expect medal_and_best(tab) == (true, true)
  (dare, answer) = (copy_by(tab, "Copy this challenge"), copy_by(tab, "Copy a link"))
  expect not dare.contains("AAAAAB")

  friend = open_tab("/?design=AAAAAP-7", browser: "friend")
  for _ in 0..2 {
    friend.visit(dare)
    expect own_names(friend) == [tea] and chosen_name(friend) == tea
    expect text_of(friend, ".goal, .condition") == text_of(tab, ".goal, .condition")
    expect medal_and_best(friend) == (false, false) and friend.address() == "/"
    expect faces_on(friend, "AP") == [6] and friend.is_visible("7 dice")
  }

  expect friend.is_visible("Those terms are already listed, as “{tea}”.")
  friend.click("Clockwork")
  before = shown_and_saved(friend)
  friend.visit(answer.replace("last=12", "last=61"))
  expect friend.is_visible("The challenge in that link couldn't be read.")
  expect shown_and_saved(friend) == before

  friend.visit(answer)
  expect own_names(friend) == [tea] and chosen_name(friend) == tea
  expect faces_on(friend, "BP") == [6] and friend.is_visible("50 dice")
}

test "one of the six can be sent without a design too" {
  tab = open_design("PPPPPP-9")
  tab.click("Restless")
  friend = open_tab(copy_by(tab, "Copy this challenge"), browser: "friend")
  expect chosen_name(friend) == "Restless"
    and own_names(friend) == []
    and friend.is_visible("100 dice")
}

test "listed terms are said to be so, except by Restore or a design's link to one of the six" {
  set_time_limit(120s)
  tab = open_tab("/")
  said = "Those terms are already listed, as “Clockwork”."
  for (link, is_said) in [
    ("/?challenge=clockwork", true),
    ("/?design=PPPPPP-8&first=29&last=31&share=74&name=Mine", true),
    ("/?design=PPPPPP-9&challenge=clockwork", false),
    ("/?design=PPPPPP-7&first=29&last=31&share=74&name=Clockwork", false),
  ] {
    tab.click("Restless")
    tab.visit(link)
    expect chosen_name(tab) == "Clockwork" and own_names(tab) == []
    expect tab.is_visible(said) == is_said and tab.count(css(".toast")) == Int(is_said)
  }

  run_trials(tab)
  tab.click("Restless")
  tab.click("Restore test 1")
  expect chosen_name(tab) == "Clockwork" and tab.count(css(".toast")) == 0
}

test "a link with any bad part adds no challenge, and changes nothing" {
  set_time_limit(120s)
  tab = open_design("AAAAAP-7")
  before = shown_and_saved(tab)
  for (query, part) in [
    ("design=AAAAAB-9&first=8&last=12&share=90&name=Egg", "design"),
    ("design=PPPPPP-9&first=8&last=12&share=90&name=+++", "challenge"),
    ("design=PPPPPP-9&first=8&last=12&share=90", "challenge"),
    ("first=8&last=12&share=90&name={"x".repeat(25)}", "challenge"),
    ("challenge=sundial", "challenge"),
  ] {
    tab.visit("/?{query}")
    expect tab.is_visible("The {part} in that link couldn't be read.")
    expect shown_and_saved(tab) == before
  }
}
