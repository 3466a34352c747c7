import ../rules/cards { CardId }
import ../rules/fixtures { add_checked_copy, drawn }

const source = "INT. HALL\n\nANN\n<b>One</b>\n\nBOB\nTwo.\n\nANN\nThree."

// Each piece of the file that stands between these two.
fn pieces(film: Production, open: Str, close: Str) -> List<Text> {
  text = lined_script_html(film).text()
  text.split_text(open).list()[1..].map(piece => "{piece.cut_text(close).0}")
}

test "the file draws each take, and judges each line" {
  var film = Production(source)
  film.add_card("B001")
  film.add_take(0, drawn("|~X"))
  film.add_take(0, drawn(".|.", card: 1))
  film.set_lost(CardId(1), true)
  expect pieces(film, "<td class='lane ", "'") == [
    "ink-0 straight starts",
    "ink-0 wavy",
    "lost straight starts stops",
    "ink-0 straight spoiled stops",
  ]
  expect pieces(film, `<td class="margin">`, "<")
    == ["1. A001 only", "2. No picture", "3. No picture"]
  expect pieces(film, "Lines with ", "<") == ["no picture: 2. In one place: 1. Safe: 0."]
  expect pieces(film, "001</b> ", "<") == ["1 take, the only picture of 1 line", "1 take, LOST"]
  expect pieces(film, "<li><b>", "<") == ["Scene 1, lines 2–3"]
  expect pieces(film, "&lt;b&gt;", "&lt;") == ["One"]
}

test "a scene that's not shot yet says so in its margin and the totals, and is listed last" {
  var film = Production("{source}\n\nEXT. YARD\n\nBOB\nFour.")
  film.add_take(1, drawn("~"))
  expect pieces(film, `<td class="margin">`, "<")
    == ["1. Not shot", "2. Not shot", "3. Not shot", "1. No picture"]
  expect pieces(film, `<tr class="`, `"`) == ["not-shot", "not-shot", "not-shot", "unseen"]
  expect pieces(film, "Lines with ", "<")
    == ["no picture: 1. In one place: 0. Safe: 0. Not shot: 3."]
  expect pieces(film, "<li><b>", "<") == ["Scene 2, line 1", "Scene 1, lines 1–3"]
}

test "a scene with many takes is printed twice, with the same verdicts" {
  var film = Production(source)
  for setup in 0..8 { film.add_take(0, drawn("|..", setup: "{setup}")) }
  film.add_take(0, drawn(".||"))
  expect pieces(film, "<th>INT. HALL ", "<") == ["(8 of 9 takes)", "(1 of 9 takes)"]
  expect pieces(film, `<tr class="`, `"`) == List.filled(6, "one-place")
}

test "the front page lists the drives after the cards, if there are any" {
  var film = Production(source)
  expect pieces(film, "<h2>", "<") == ["Cards", "Reshoots: 0", "Not shot yet: 1 scene"]
  for label in ["RAID", "SHUTTLE"] { film.add_card(label, kind: :drive) }
  film.add_card("B001")
  film.set_lost(CardId(-2), true)
  expect pieces(film, "<h2>", "<") == ["Cards", "Drives", "Reshoots: 0", "Not shot yet: 1 scene"]
  expect pieces(film, "<li><b class=", "</li>") == [
    "'ink-0'>A001</b> 0 takes, no line depends on it alone",
    "'ink-1'>B001</b> 0 takes, no line depends on it alone",
    "'drive'>RAID</b> 0 takes, no line depends on it alone",
    "'drive'>SHUTTLE</b> 0 takes, LOST",
  ]
}

test "the front page gives each card's copies and whether it's wiped, and all goes by places" {
  var film = Production(source)
  (a001, b001, raid, shuttle) = (CardId(0), CardId(1), CardId(-1), CardId(-2))
  film.add_card("B001")
  for label in ["<RAID>", "SHUTTLE"] { film.add_card(label, kind: :drive) }
  film.add_take(0, drawn("||."))
  film.add_take(0, drawn("..|", card: 1))
  for drive in [raid, shuttle] { add_checked_copy(edit film, a001, drive) }
  film.set_wiped(a001, true)
  film.back_up(b001, raid)
  for id in [b001, shuttle] { film.set_lost(id, true) }
  expect pieces(film, "<li><b class=", "</li>") == [
    "'ink-0'>A001</b> 1 take, WIPED<div class='copy'>&lt;RAID&gt;: 1 of 1 take checked</div>"
      + "<div class='copy'>SHUTTLE: 1 of 1 take checked (drive lost)</div>",
    "'ink-1'>B001</b> 1 take, LOST"
      + "<div class='copy'>&lt;RAID&gt;: 0 of 1 take checked, 1 unchecked</div>",
    "'drive'>&lt;RAID&gt;</b> 1 take, the only picture of 2 lines",
    "'drive'>SHUTTLE</b> 1 take, LOST",
  ]
  expect pieces(film, "Lines with ", "<") == ["no picture: 1. In one place: 2. Safe: 0."]
  expect pieces(film, `<td class="margin">`, "<")
    == ["1. &lt;RAID&gt; only", "2. &lt;RAID&gt; only", "3. No picture"]
  expect pieces(film, `<th class="lane `, `"`) == ["ink-0", "lost"]
  expect pieces(film, "</q>", "<")[0].starts_with("Card B001 lost; Unchecked copy on &lt;RAID&gt;.")
}
