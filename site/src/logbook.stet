// The record of finished tests, from which a design can be restored or compared.
import fields
import storage
import extra/data_table { column }
import ./batch { Batch }
import ./challenge { Challenge, Name, Named }
import ./choice
import ./design { Design }
import ./entry { Entry, entry_for, read_entries }
import ./notation
import ./odds { Odds }
import ./progress
import ./wording
import ./workbench

const max_entries = 30

// An entry as the table shows it.
pub data Row {
  number: Int,
  challenge: Challenge,
  title: Name,
  design: Text,
  chutes: Text,
  quota: Int,
  on_time: Int,
  is_passed: Bool,
}

pub Row is fields.Fields

// The newest comes first.
live entries = storage.slot<List<Entry>>("logbook", [], from_text: read_entries)
live rows = @entries.value.filter_map(row_for)

// The histogram compares the trials with this test's design, or else with the classic tray.
live compared: Row? = @rows.first_where(row => @picked == row)
var picked: Row? = none

// Its row has the button that ends a comparison.
tested claim if @compared is some(row) { @rows.has(row) }

pub live rival = Odds(if @compared is some(row) { notation.literal(row.design) } else { Design() })

pub live rival_name = if @compared is some(row) {
  "Odds of test {row.number}"
} else {
  "One tray of sixes"
}

// An older version of the page, which may still be open in another tab, saved rows but no bests.
task take_bests_from_rows {
  restart on @entries.value

  progress.keep_bests(@entries.value)
}

pub fn record(batch: Batch) {
  name = choice.chosen.name

  // These include the test that's pushed out, which this tab may not have heard of.
  tests = @entries.change(it => {
    // A save may hold any number, and the count starts over after the largest.
    number = (it.first()?.number else 0).checked_add(1) else 1
    it.insert(0, entry_for(batch, number, name))
    all = copy it
    it.truncate(max_entries)
    all
  })

  progress.keep_bests(tests)
}

fn row_for(entry: Entry) -> Row? {
  claim every design: Design {
    if notation.describes(entry.design, design) {
      result is some(row) and row.design == entry.design and row.quota == design.quota
    }
  }

  claim if result is some(row) {
    row.challenge == entry.challenge
      and row.title == entry.named().name
      and row.on_time == entry.on_time
      and row.is_passed == entry.is_passed
  }

  design = try notation.parse(entry.design)
  Row {
    number: entry.number,
    challenge: entry.challenge,
    title: entry.named().name,
    design: entry.design,
    chutes: wording.chutes(design),
    quota: design.quota,
    on_time: entry.on_time,
    is_passed: entry.is_passed,
  }
}

fn toggle_comparison(row: Row) {
  @picked = if @compared == row { none } else { row }
  Window.scroll_into_view("histogram")
}

// The design is a saved test's, so it has been read before. Its challenge may have been removed.
pub fn restore(design: Str, named: Named) {
  if not choice.take_on(named, :restore) { return }
  workbench.load(notation.literal(design))
  Window.scroll_into_view("board")
}

pub view Logbook(...section) {
  live columns = [
    column("number", "Test", width: 90),
    column("title", "Challenge", width: 200),
    column("chutes", "Chutes", sortable: false),
    column("quota", "Pan", width: 80, numeric: true),
    column("on_time", "On time", width: 110, numeric: true),
    column("is_passed", "Result", width: 145),
    column("design", "Design", sortable: false, width: 190),
  ]
  live table = data_table.table(@rows, row => "{row.number}", @columns, is_paged: false)

  <section ...>
    <h2>"Logbook"</h2>
    <data_table.Table
      table={@table}
      label="Logbook"
      style.max-height="28rem"
      empty="Your last {max_entries} tests will be kept here, to compare and restore."
    >
      view cell(row, field) {
        match field {
          "number" => "Test {row.number}"
          "title" => <ChallengeCell row={row}/>
          "chutes" => <span class="chutes">{row.chutes}</span>
          "on_time" => "{wording.share_of_trials(row.on_time)}"
          "is_passed" => <span class="badge" class.success={row.is_passed}>
            if row.is_passed { "Passed" } else { "Not passed" }
          </span>
          "design" => <RowButtons row={row}/>
          else => "{@table.cell_text(row, field)}"
        }
      }
    </data_table.Table>
  </section>
}

// Names may repeat, so an own challenge has its terms too.
view ChallengeCell(row: Row) {
  <div class="title">
    <div>{wording.one_line(row.title)}</div>
    if row.challenge is :own(terms) { <small class="muted">{wording.summary(terms)}</small> }
  </div>
}

view RowButtons(row: Row) {
  <button
    class="small"
    aria-label="Compare with test {row.number}"
    aria-pressed={@compared == row}
    on.click={toggle_comparison(row)}
  >
    "Compare"
  </button>
  <button
    class="small"
    aria-label="Restore test {row.number}"
    on.click={restore(row.design, Named { name: row.title, challenge: row.challenge })}
  >
    "Restore"
  </button>
}
