// The lined script as one HTML file, to print or to send to the editor. It begins with the state of
// the cards and the drives, the reshoot list, and the scenes that aren't shot yet.
import markup
import ../rules/cards { CardId, Cards, ids_of, ink }
import ../rules/copies { copies_of }
import ../rules/coverage { coverage_of }
import ../rules/places { has_place }
import ../rules/production { Production }
import ../rules/reshoots { Reshoot, not_shot_list, reshoot_list }
import ../rules/scenes { Scene }
import ../rules/takes { Take }
import ../rules/tally { Tally }
import ../rules/wording { describe_copy, describe_coverage, describe_mark, not_shot_heading, tone }

const style: Html = embed "lined_script_style.html"

// No more fit across a sheet of paper, so a scene that has more is printed again for the rest.
const lanes_per_sheet = 8

pub fn lined_script_html(film: Production) -> Html {
  scenes = film.script.flat_map(scene => scene_sheets(scene, film.cards))
  """
    <!doctype html><html lang="en"><meta charset="utf-8"><title>{film.title}: lined script</title>
    {style}{front_page(film)}{scenes}</html>
    """
}

fn front_page(film: Production) -> Html {
  totals = Tally(film.script, film.cards)
  card_items = ids_of(film.cards, :card).map(id => card_item(film, id, totals))
  drive_items = ids_of(film.cards, :drive).map(id => card_item(film, id, totals))
  drives: Html = if drive_items.is_empty() { "" } else { "<h2>Drives</h2><ul>{drive_items}</ul>" }

  not_shot = if totals.not_shot() > 0 { " Not shot: {totals.not_shot()}." } else { "" }
  entries = reshoot_list(film.script, film.cards).map(reshoot_item)
  """
    <header><h1>{film.title}</h1>
    <p>Lines with no picture: {totals.unseen()}. In one place: {totals.in_one_place()}. Safe: {totals.safe()}.{not_shot}</p>
    <p>A take is straight where the speaker is on camera, wavy where they're only heard,
    hatched where it's spoiled, and gray if it's on no readable card and checked on no readable drive.</p>
    <h2>Cards</h2><ul>{card_items}</ul>{drives}
    <h2>Reshoots: {entries.size}</h2><ol>{entries}</ol>{not_shot_group(film)}</header>
    """
}

fn not_shot_group(film: Production) -> Html {
  entries = not_shot_list(film.script, film.cards).map(reshoot_item)
  if entries.is_empty() { return "" }
  "<h2>{not_shot_heading(entries.size)}</h2><ol>{entries}</ol>"
}

fn card_item(film: Production, id: CardId, totals: Tally) -> Html {
  card = film.cards[id]
  state = if card.is_lost {
    "LOST"
  } else if card.is_wiped {
    "WIPED"
  } else if totals.only_on(id) == 0 {
    "no line depends on it alone"
  } else {
    "the only picture of {totals.only_on(id).with_noun("line", "lines")}"
  }

  holds = film.takes_on(id).with_noun("take", "takes")
  color = if card.kind == :card { "ink-{ink(id)}" } else { "drive" }
  "<li><b class='{color}'>{card.label}</b> {holds}, {state}{copy_notes(film, id)}</li>"
}

fn copy_notes(film: Production, card: CardId) -> List<Html> {
  var notes = List<Html>()
  for counted in copies_of(film.script, film.cards, card) {
    loss = if film.cards[counted.drive].is_lost { " (drive lost)" } else { "" }
    notes.push("<div class='copy'>{describe_copy(counted, film.cards)}{loss}</div>")
  }

  notes
}

fn reshoot_item(entry: Reshoot) -> Html {
  var dialogue = List<Html>()
  for line in entry.lines { dialogue.push("<q>{line.speaker}: {line.words}</q>") }
  setups = if entry.setups.is_empty() {
    ""
  } else {
    " Setups to repeat: {entry.setups.join(", ")}."
  }

  """
    <li><b>Scene {entry.scene_number}, {entry.stretch.label()}</b> {entry.heading}
    {dialogue}{entry.causes.join("; ")}.{setups}</li>
    """
}

fn scene_sheets(scene: Scene, cards: Cards) -> List<Html> {
  if scene.clips.is_empty() { return [sheet(scene, [], cards)] }
  var sheets = List<Html>()
  for shown in scene.clips.chunks(lanes_per_sheet) { sheets.push(sheet(scene, shown, cards)) }
  sheets
}

// The verdicts go by all the scene's takes, whichever are `shown` on this sheet.
fn sheet(scene: Scene, shown: [Take], cards: Cards) -> Html {
  var rows = List<Html>()
  for at, line in scene.lines {
    rows.append(line.lead_in.map(paragraph => action_row(paragraph, at, shown, cards)))
    rows.push(speech_row(scene, at, shown, cards))
  }

  rows.append(scene.ending.map(paragraph => action_row(paragraph, scene.lines.size, shown, cards)))
  heads = shown.map(clip => lane_head(clip, cards))
  notes = shown.filter(clip => not clip.slate.note.is_empty()).map(footnote)
  part = if shown.size < scene.clips.size {
    " ({shown.size} of {scene.clips.size} takes)"
  } else {
    ""
  }

  """
    <table>
    <thead><tr><th class="margin">{scene.number}</th><th>{scene.heading}{part}</th>{heads}</tr></thead>
    <tbody>{rows}</tbody></table>{notes}
    """
}

fn lane_head(clip: Take, cards: Cards) -> Html {
  """
    <th class="lane {ink_class(clip, cards)}"><small>{clip.slate.shot}</small>
    <b>{clip.slate.name()}</b><small>{cards[clip.slate.card].label}</small></th>
    """
}

fn speech_row(scene: Scene, at: Int, shown: [Take], cards: Cards) -> Html {
  line = scene.lines[at]
  covered = coverage_of(scene.clips, cards, at)
  segments = shown.map(clip => segment(clip, at, cards))
  """
    <tr class="{tone(covered)}"><td class="margin">{at + 1}. {describe_coverage(covered, cards)}</td>
    <td class="speech"><b>{line.speaker} {line.aside}</b>{line.words}</td>{segments}</tr>
    """
}

fn segment(clip: Take, at: Int, cards: Cards) -> Html {
  mark = clip.mark_at(at) else return "<td></td>"
  var classes =
    "lane {ink_class(clip, cards)} {if mark.is_on_camera { "straight" } else { "wavy" }}"
  if mark.flaw is not none { classes.add(" spoiled") }
  if not clip.runs_into(at) { classes.add(" starts") }
  if not clip.runs_into(at + 1) { classes.add(" stops") }
  stamp: Html = if clip.flaw_beginning_at(at) is some(flaw) { "<em>{flaw.name}</em>" } else { "" }
  "<td class='{classes}' title='{describe_mark(mark)}'><i></i>{stamp}</td>"
}

fn action_row(paragraph: Str, before: Int, shown: [Take], cards: Cards) -> Html {
  bridges = shown.map(clip => bridge(clip, before, cards))
  "<tr><td colspan='2' class='action'>{paragraph}</td>{bridges}</tr>"
}

fn bridge(clip: Take, before: Int, cards: Cards) -> Html {
  if not clip.runs_into(before) { return "<td></td>" }
  "<td class='lane bridge {ink_class(clip, cards)}'><i></i></td>"
}

fn footnote(clip: Take) -> Html { "<p class='note'>{clip.slate.name()}: {clip.slate.note}</p>" }

fn ink_class(clip: Take, cards: Cards) -> Text {
  if has_place(clip, cards) { "ink-{ink(clip.slate.card)}" } else { "lost" }
}
