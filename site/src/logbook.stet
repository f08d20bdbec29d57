// The record of finished tests, from which a design can be restored or compared.
import storage
import extra/data_table { column }
import ./batch { Batch }
import ./challenge { Named }
import ./choice
import ./design { Design }
import ./entry { Test, test_for, read_tests }
import ./odds { Odds }
import ./progress
import ./wording
import ./workbench

const max_tests = 30

// The newest comes first.
live tests = storage.slot<List<Test>>("logbook", [], from_text: read_tests)

// The histogram compares the trials with this test's design, or else with the classic tray.
live compared: Test? = @tests.value.first_where(test => @picked == test)
var picked: Test? = none

// Its row has the button that ends a comparison.
tested claim if @compared is some(test) { @tests.value.has(test) }

pub live rival = Odds(@compared?.design else Design())

pub live rival_name = if @compared is some(test) {
  "Odds of test {test.number}"
} else {
  "One tray of sixes"
}

// An older version of the page, which may still be open in another tab, saved rows but no bests.
task take_bests_from_rows {
  restart on @tests.value

  progress.keep_bests(@tests.value)
}

pub fn record(batch: Batch) {
  name = choice.chosen.name

  // These include the test that's pushed out, which this tab may not have heard of.
  counted = @tests.change(it => {
    // A save may hold any number, and the count starts over after the largest.
    number = (it.first()?.number else 0).checked_add(1) else 1
    it.insert(0, test_for(batch, number, name))
    all = copy it
    it.truncate(max_tests)
    all
  })

  progress.keep_bests(counted)
}

fn toggle_comparison(test: Test) {
  @picked = if @compared == test { none } else { test }
  Window.scroll_into_view("histogram")
}

// A test's challenge may have been removed since, and is then listed again.
pub fn restore(design: Design, named: Named) {
  if not choice.take_on(named, :restore) { return }
  workbench.load(design)
  Window.scroll_into_view("board")
}

pub view Logbook(...section) {
  live columns = [
    column("number", "Test", width: 90),
    column("named.name", "Challenge", width: 200),
    column("design.trays", "Chutes", sortable: false),
    column("design.quota", "Pan", width: 80, numeric: true),
    column("on_time", "On time", width: 110, numeric: true),
    column("is_passed", "Result", width: 145),
    column("buttons", "Design", sortable: false, width: 190, has_data: false),
  ]
  live table = data_table.table(@tests.value, test => "{test.number}", @columns, is_paged: false)

  <section ...>
    <h2>"Logbook"</h2>
    <data_table.Table
      table={@table}
      label="Logbook"
      style.max-height="28rem"
      empty="Your last {max_tests} tests will be kept here, to compare and restore."
    >
      view cell(test, field) {
        match field {
          "number" => "Test {test.number}"
          "named.name" => <ChallengeCell named={test.named}/>
          "design.trays" => <span class="chutes">{wording.chutes(test.design)}</span>
          "design.quota" => "{test.design.quota}"
          "on_time" => "{wording.share_of_trials(test.on_time)}"
          "is_passed" => <span class="badge" class.success={test.is_passed}>
            if test.is_passed { "Passed" } else { "Not passed" }
          </span>
          else => <RowButtons test={test}/>
        }
      }
    </data_table.Table>
  </section>
}

// Names may repeat, so an own challenge has its terms too.
view ChallengeCell(named: Named) {
  <div class="title">
    <div>{named.name}</div>
    if named.challenge is :own(terms) { <small class="muted">{wording.summary(terms)}</small> }
  </div>
}

view RowButtons(test: Test) {
  <button
    class="small"
    aria-label="Compare with test {test.number}"
    aria-pressed={@compared == test}
    on.click={toggle_comparison(test)}
  >
    "Compare"
  </button>
  <button
    class="small"
    aria-label="Restore test {test.number}"
    on.click={restore(test.design, test.named)}
  >
    "Restore"
  </button>
}
