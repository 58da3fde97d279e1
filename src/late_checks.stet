// Saves what can't be checked in a heading until all the stops and legends have been read.
import ./calendar { Calendar }
import ./heading { Heading, Phrase }
import ./legend { Legend }
import ./token { Token }

// A heading's days, and the page whose legend they have to agree with.
data DaysOnPage { phrase: Phrase, page: Int }

pub type LateChecks {
  routes: List<Phrase> = [],
  indented_names: List<Token> = [],  // the calendar's names that begin a heading, off the margin
  days: List<DaysOnPage> = [],
  awaits_page: Bool = false,  // whether a "Sivu" may yet say which page the last of `days` is on
}

pub fn LateChecks.new() -> LateChecks { LateChecks {} }

// `first_word` begins the heading, and `page` is the one that's in force below it.
pub fn LateChecks.add(edit self, found: Heading, first_word: Token, page: Int, calendar: Calendar) {
  @routes.extend(found.routes)
  if first_word.start() > 1 and calendar.names.find(first_word.text) is not none {
    @indented_names.push(first_word)
  }

  if found.page is not none {
    if @awaits_page { @days[@days.size - 1].page = page }
    @awaits_page = false
  }

  if found.days is some(named) {
    @days.push(DaysOnPage { phrase: named.phrase, page })
    @awaits_page = found.page is none
  }
}

// Days above a "Sivu" are on that page, but not if a table or a form feed comes in between.
pub fn LateChecks.settle_page(edit self) { @awaits_page = false }

// `stop_names` and `legend` are the whole file's.
pub fn LateChecks.run(self, stop_names: [Str], legend: Legend, calendar: Calendar) {
  heading.check_routes(@routes, stop_names, legend, calendar)
  for word in @indented_names { heading.check_indented_name(word, legend) }
  for named in @days { heading.check_letters(named.phrase, named.page, legend) }
}
