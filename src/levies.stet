// The taxing bodies' rates for one year, and how much of each the district captures.
import csv
import ./district { District }
import ./money { Percent }
import ./names { Name, Year, are_alike }
import ./tax { Mills }

pub data Levy { name: Name, mills: Mills }
pub Levy is csv.Csv { name as "levy" }

pub data Rate { mills: Mills, captured: Mills } where captured <= mills
pub data Rates { by_levy: Map<Name, Rate>, total: Rate }

pub type Refusal =
  | repeated(Name)
  | missing(Name)
  | respelled(Name, Name)
  | totals_row(Name)
  | too_high

pub Refusal is Shown {
  fn text(self) -> Text {
    match self {
      :repeated(name) => "levy {name} is listed twice"
      :missing(name) => "the district's rules name levy {name}, so list it, even at 0 mills"
      :respelled(name, named) =>
        "levy {name} differs only in capitals from {named}, which the rules name"
      :totals_row(name) =>
        "{name} looks like a total, so remove its row, or rename it if it's a levy"
      :too_high => "the levies come to over 1,000 mills, which is more than a property's value"
    }
  }
}

pub fn rates(district: District, year: Year, levies: [Levy]) -> Rates {
  claim if succeeds { result.total.mills == levies.sum(levy => levy.mills) }
  claim if succeeds {
    result.total.captured == levies.sum(levy => captured_mills(district, year, levy))
  }

  // A levy that the rules name never counts as an uncaptured one, whatever its capitals.
  claim if succeeds {
    every levy in levies { is_named_if_alike(district, levy.name) }
  }

  spellings = spellings_in(district)
  var by_levy = Map<Name, Rate>(), total = Rate { mills: 0, captured: 0 }
  for done, levy in levies {
    invariant every earlier in levies[..done] { is_named_if_alike(district, earlier.name) }

    if by_levy.has(levy.name) { fail Refusal.repeated(levy.name) }
    if not district.capture.has(levy.name) { check_uncaptured(levy.name, spellings) }
    captured = captured_mills(district, year, levy)
    by_levy[levy.name] = Rate { mills: levy.mills, captured }
    mills = Mills.of(total.mills + levy.mills) else fail Refusal.too_high
    total = Rate { mills, captured: total.captured + captured }
  }

  // Otherwise a misspelled levy would go uncaptured without a word.
  for name, _ in district.capture {
    if not by_levy.has(name) { fail Refusal.missing(name) }
  }

  Rates { by_levy, total }
}

pub spec fn is_named_if_alike(district: District, name: Name) -> Bool {
  district.capture.has(name) or every named, _ in district.capture { not are_alike(name, named) }
}

// How the rules write each levy, by its name in lower case.
fn spellings_in(district: District) -> Map<Text, Name> {
  claim every named, _ in district.capture { result.has(named.lower_ascii()) }

  var spellings = Map<Text, Name>()
  for named, _ in district.capture { spellings[named.lower_ascii()] = named }
  spellings
}

// A row that's taken for an uncaptured levy by mistake lowers the district's share of every bill.
fn check_uncaptured(name: Name, spellings: Map<Text, Name>) {
  names.check_new(name)
  lower = name.lower_ascii()
  if spellings.get(lower) is some(named) { fail Refusal.respelled(name, named) }
  if lower.contains("total") { fail Refusal.totals_row(name) }
}

pub fn captured_mills(district: District, year: Year, levy: Levy) -> Mills {
  // Only a levy that the rules name is captured, by its percentage, and not after the last year.
  claim if district.capture.get(levy.name) is some(share)
      and year <= (district.last_year else year) {
    result.units == levy.mills.units * share.units / Percent(100).units
  } else {
    result == 0
  }

  if not district.captures_in(year) { return 0 }
  percent = district.capture.get(levy.name) else return 0
  levy.mills.mul_div_decimal(percent, 100, :down) else panic("a share is at most the whole")
}
