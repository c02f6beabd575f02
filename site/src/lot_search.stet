// Whether a row of the catalog has what was typed.
import text_search

// A measure is a number with its unit, such as "8mm". Both kinds are in the form that `marked`
// gives.
pub type Term = word(Text) | measure(Text)

pub fn terms_of(typed: Str) -> List<Term> {
  var terms = List<Term>()
  for piece in text_search.fold(typed).words() {
    var word = marked(piece.trim_suffix(","))
    if word is "kg" | "mm" and terms.last() is some(:word(number)) and is_figure(number) {
      word = number + word
      _ = terms.pop()
    }

    number = word.strip_suffix("kg") else word.strip_suffix("mm") else ""
    terms.push(if is_figure(number) { :measure(word) } else { :word(word) })
  }

  terms
}

pub type RowText { all: Text, measures: List<Text> }

// Takes the text of each cell, and then that of just the weight and the pod size.
pub fn RowText.new(cells: [Text], measures: [Text]) -> RowText {
  RowText {
    all: text_search.fold(cells.join(" ")).words().list().map(word => marked(word)).join(" "),
    measures: measures.map(cell => marked(cell.replace(" ", ""))),
  }
}

pub fn RowText.has_all(self, terms: [Term]) -> Bool {
  terms.all(term => match term {
    :word(word) => @all.contains(word)
    :measure(measure) => @measures.has(measure)
  })
}

const digits = ascii_set("0123456789")

// Drops each figure's commas, and puts a tab at both of its ends. A word has no tabs of its own, so
// a figure can then be found only whole.
fn marked(word: Str) -> Text {
  var text = "", rest = word
  while rest.find_in(digits) is some(start) {
    end = figure_end(rest, start)
    text.add("{rest[..start]}\t{rest[start..end].replace(",", "")}\t")
    rest = rest[end..]
  }

  text + rest
}

fn is_figure(word: Str) -> Bool {
  word.starts_with("\t") and word.ends_with("\t") and word.count("\t") == 2
}

// A figure's commas are followed by two or three digits, and its last by three. So "1,00,000" is
// one figure, and "6,7,8" is three.
fn figure_end(word: Str, start: Int) -> Int {
  var end = word.skip(start, digits), comma = end
  while word.get(comma) == ',' {
    next = word.skip(comma + 1, digits)
    match next - comma - 1 {
      3 => end = next
      2 => {}
      else => break
    }

    comma = next
  }

  has_fraction = word.get(end) == '.' and word.skip(end + 1, digits) > end + 1
  if has_fraction { word.skip(end + 1, digits) } else { end }
}
