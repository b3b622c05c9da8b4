// Finds a table of contents, which numbers its lines just as the clauses are numbered.
import ./lines { Line, ends_with_stop }
import ./markers

// Returns the line that comes after one, or 0 if there's none.
pub fn end_of(lines: [Line]) -> Int {
  first = lines.find_where(line => first_heading(line) is not none) else return 0
  if markers.read((lines.get(first + 1) else return 0).words) is none { return 0 }
  if opens_division(lines[..first]) { return 0 }

  // Sentences may follow a table of contents, as recitals do, but none comes among its entries.
  var follows_sentence = false
  for index in first + 1..lines.size {
    // An Article's own Section 1 may begin with the same word as it does.
    is_alike = begins_article(lines[index]) or not begins_article(lines[first])
    if is_alike and first_heading(lines[index]) == first_heading(lines[first]) { return index }

    is_sentence = ends_with_stop(lines[index].words)
    match markers.read(lines[index].words)?.marker {
      // A number with no dot may begin a party's address.
      some(:decimal(_, _, :bare)) => if is_sentence { return 0 }
      some(:decimal(_, _, _) | :schedule(_)) => if is_sentence or follows_sentence { return 0 }
      else => {}
    }

    follows_sentence = follows_sentence or is_sentence
  }

  0
}

// Whether an Article or a Part has begun, as in an extract, so that a "1" is only the first of
// that.
fn opens_division(lines: [Line]) -> Bool {
  all = lines.filter_map(line => markers.read(line.words)?.marker)
  all.any(it => it is :decimal(_, _, :article))
    or (all.any(it => it is :decimal(_, _, :dotted)) and all.any(it => it is :part(_)))
}

fn begins_article(line: Line) -> Bool {
  markers.read(line.words)?.marker is some(:decimal(_, _, :article))
}

// The first word of clause 1, if this line begins that.
fn first_heading(line: Line) -> Text? {
  marked = try markers.read(line.words)
  if marked.marker is not :decimal("1", _, _) { return none }
  marked.rest.cut_in(ascii_set(" \t.")).0.lower_ascii()
}
