// A challenge as it's typed in the form or written in a link, before it has been checked.
import unicode
import ./challenge { Challenge, Named }
import ./design { Quota }
import ./name { Name }
import ./tally { Percent, Target, WindowEnd }
import ./terms { Terms, TrayLimit }

// `trays` and `pan` are blank if that condition isn't asked for.
pub data Draft {
  name: Text,
  first: Text,
  last: Text,
  share: Text,
  trays: Text = "",
  pan: Text = "",
  no_resting: Bool = false,
}

pub type Field = name | first | last | share | trays | pan

pub fn Draft.new(name: Str, terms: Terms) -> Draft {
  Draft {
    name,
    first: "{terms.target.first}",
    last: "{terms.target.last}",
    share: "{terms.target.percent}",
    trays: if terms.most_trays is some(most) { "{most}" } else { "" },
    pan: if terms.quota is some(quota) { "{quota}" } else { "" },
    no_resting: terms.no_resting,
  }
}

pub fn Draft.checked(self) -> Named? {
  // It's refused just when some field says what's wrong.
  claim (result is none) == any field: Field { @problem(field) is not none }

  name = try Name.of(unicode.trim(@name))
  first = try WindowEnd.of(try whole_number(@first))
  last = try WindowEnd.of(try whole_number(@last))
  percent = try Percent.of(try whole_number(@share))
  if first > last { return none }

  var terms = Terms { target: Target { first, last, percent }, no_resting: @no_resting }
  if not @trays.is_blank() {
    terms.most_trays = try TrayLimit.of(try whole_number(@trays))
  }

  if not @pan.is_blank() { terms.quota = try Quota.of(try whole_number(@pan)) }
  Named { name, challenge: Challenge.with_terms(terms) }
}

// Every name and all terms can be typed, and are then read as themselves.
pub proof fn reads_back(named: Named) {
  claim Draft(named.name.exact(), named.challenge.terms()).checked() == named
}

pub fn Draft.problem(self, field: Field) -> Text? {
  match field {
    :name if Name.of(unicode.trim(@name)) is none => "Give it a name of 1 to 24 characters."
    :first => number_problem(@first, 60)
    :last => if number_problem(@last, 60) is some(problem) { problem } else { @order_problem() }
    :share => number_problem(@share, 100)
    :trays if not @trays.is_blank() => number_problem(@trays, 7)
    :pan if not @pan.is_blank() => number_problem(@pan, 100)
    else => none
  }
}

fn Draft.order_problem(self) -> Text? {
  (first, last) = (try WindowEnd.of(try whole_number(@first)), try whole_number(@last))
  if first > last { "The last shake can't come before the first." } else { none }
}

fn number_problem(typed: Str, most: Int) -> Text? {
  if whole_number(typed) is some(number) and 1 <= number <= most { return none }
  "Enter a whole number from 1 to {most}."
}

fn whole_number(typed: Str) -> Int? { typed.trim().to_int() }
