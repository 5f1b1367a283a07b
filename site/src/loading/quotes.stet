// A quote that starts a cell may be a ditto mark or a slip, and CSV would then run that cell on to
// the next quote, however many lines away. This tells such a quote from one that's meant.
import csv { Separator }
import ../rules/money { Currency }
import ./cells { DateOrder }
import ./row { Layout, Row, first_line }

// Only the heading is used, since a list of guests may have separators of its own. A quote without
// a partner would hide those that follow it.
pub fn separator_in(heading: Str) -> Separator {
  is_paired = heading.bytes.count(byte => byte == '"') % 2 == 0
  csv.guess_separator(if is_paired { Text(heading) } else { heading.replace(`"`, "") })
}

// Rewrites the text as strict CSV, with the same lines. A quote whose cell runs past its own line
// is only text, unless that cell ends with a quote and takes in no line that's a claim by itself.
pub fn as_csv(text: Str, separator: Separator, currency: Currency) -> Text {
  layouts = possible_layouts(text, separator)
  mend(text, separator, line => layouts.any(layout => reads_as_claim(line, layout, currency)))
}

// The heading's own quotes may be stray or meant, so it's read both as one line and as several.
fn possible_layouts(text: Str, separator: Separator) -> List<Layout> {
  [first_line(text), text].filter_map(one => Layout(first_row(one, separator), separator) catch _ {
    none
  })
}

fn first_row(text: Str, separator: Separator) -> List<Text> {
  repaired = mend(text, separator, _ => false)
  var reader = csv.reader(repaired, separator)
  if reader.next() { reader.row } else { [] }
}

// Whether a line would be a claim by itself. Either order of dates will do, so that the choice
// can't hide a line.
fn reads_as_claim(line: Str, layout: Layout, currency: Currency) -> Bool {
  row = Row(first_row(line, layout.separator), layout, currency) catch _ { return false }
  DateOrder.all.any(order => {
    _ = row.expense(currency, order) catch _ { return false }
    true
  })
}

fn mend(file: Str, separator: Separator, is_claim: fn(Str) -> Bool) -> Text {
  text = file.strip_prefix("\u{feff}") else file
  var mended = "", copied = 0, at = 0
  while text.bytes[at..].find('"') is some(distance) {
    opening = at + distance
    at = opening + 1
    if opening > 0 and not ends_cell(text[opening - 1], separator) { continue }

    if end_of_quoted(text, opening, separator, is_claim) is some(end) {
      at = end
    } else {
      at = end_of_plain(text, opening, separator)
      mended += "{text[copied..opening]}\"{text[opening..at].replace(`"`, `""`)}\""
      copied = at
    }
  }

  csv.repair(mended + text[copied..], separator, csv.Leniency { quotes: :allow_bare })
}

// Returns where a cell's closing quote ends, or none if its opening one is only text.
fn end_of_quoted(text: Str, opening: Int, separator: Separator, is_claim: fn(Str) -> Bool) -> Int? {
  end = try after_closing_quote(text, opening)
  if not text[opening..end].has('\n') { return end }
  if end < text.size and not ends_cell(text[end], separator) { return none }

  // It takes in its own line too, if it comes before a cell that the claim can't do without.
  start = text.bytes[..opening].find_last('\n').map(at => at + 1) else 0
  var line_end = end_of_line(text, opening)
  if is_claim(text[start..line_end])
      and not is_claim(text[start..end_of_plain(text, opening, separator)]) {
    return none
  }

  while line_end < end {
    line_start = line_end + 1
    line_end = end_of_line(text, line_start)
    if is_claim(text[line_start..line_end]) { return none }
  }

  end
}

// A doubled quote closes nothing.
fn after_closing_quote(text: Str, opening: Int) -> Int? {
  var at = opening + 1
  loop {
    at += (try text.bytes[at..].find('"')) + 1
    if text.bytes.get(at) != '"' { return at }
    at += 1
  }
}

fn end_of_plain(text: Str, from: Int, separator: Separator) -> Int {
  from + (text.bytes[from..].find_where(byte => ends_cell(byte, separator)) else text.size - from)
}

fn end_of_line(text: Str, from: Int) -> Int {
  from + (text.bytes[from..].find('\n') else text.size - from)
}

fn ends_cell(byte: u8, separator: Separator) -> Bool { byte == separator or byte is '\n' | '\r' }
