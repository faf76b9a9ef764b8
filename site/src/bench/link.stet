// A setup as the query of an address, so that it can be sent to someone.
import ./state { Setup }
import ../model/notation
import ../model/part { Part }

pub fn query_for(setup: Setup) -> Text {
  page = notation.write(setup.document).replace(" ", "+")
  "?page={page}&compare={setup.pair.0.name()}.{setup.pair.1.name()}"
}

// The reverse of `query_for`.
pub fn read_query(query: Str) -> Setup? {
  (page, compare) = (try query.strip_prefix("?page=")).cut_text("&compare=")
  read(page.replace("+", " "), try compare)
}

// These are the two parameters, decoded. It's none unless they name two elements of a page.
pub fn read(page: Str, compare: Str) -> Setup? {
  document = try notation.read(page)
  (first_name, second_name) = compare.cut('.')
  (first, second) = (try Part.from_name(first_name), try Part.from_name(try second_name))
  if first == second or document.find(first) is none or document.find(second) is none {
    return none
  }

  Setup { document, pair: (first, second) }
}
