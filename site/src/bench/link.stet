// A setup as the query of an address, and back.
import ./state { Setup }
import ../css/sheet
import ../model/notation
import ../model/part { Part }
import ../words/listing

// Any server takes a query of this size.
const max_query_size = 2000

pub fn query_for(setup: Setup) -> Text {
  page = notation.write(setup.document).replace(" ", "+")
  "?page={page}&compare={setup.pair.0.name()}.{setup.pair.1.name()}"
}

// What follows the page's own address. A long query goes after a `#`, which no server is sent.
pub fn ending_for(setup: Setup) -> Text {
  query = query_for(setup)
  if query.size > max_query_size { "#{query}" } else { query }
}

pub fn is_query(text: Str) -> Bool { text.starts_with("?page=") }

// The reverse of `query_for`.
pub fn read_query(query: Str) -> Setup? {
  (page, compare) = (try query.strip_prefix("?page=")).cut_text("&compare=")
  read(page.replace("+", " "), try compare)
}

// These are the two parameters, decoded. It's none unless they name two elements of a page.
pub fn read(page: Str, compare: Str) -> Setup? {
  document = try notation.read(page)
  (first_name, second_name) = compare.cut('.')
  (first, second) = (try Part.from_name(first_name), try Part.from_name(try second_name))
  if first == second or document.find(first) is none or document.find(second) is none {
    return none
  }

  // A link can only hold what the text box could, so no value can smuggle in other CSS.
  loaded = sheet.read(listing.of(document, document.parts())) catch _ { return none }
  if loaded.document != document { return none }

  Setup { document, pair: (first, second) }
}
