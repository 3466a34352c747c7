// Finds the title in the paragraph that opens a script, if that's a title page.

// The title follows "Title:", on the same row or the next.
pub fn title_in(rows: [Text]) -> Text? {
  at = try rows.find_where(row => row.lower_ascii().starts_with("title:"))
  beside = rows[at].cut(':').1 else ""
  written = if beside.is_blank() { try rows.get(at + 1) } else { beside }
  title = written.replace("*", "").replace("_", "")
  if title.is_blank() { none } else { title.trim() }
}
