// Downloads what's recorded, which leaves out any what-if, and opens a project file.
import json
import widgets/dialog
import widgets/toasts
import ../exports/lined_script { lined_script_html }
import ../exports/reshoot_sheet { reshoot_csv }
import ../rules/production { Production }
import ../sample/sample { sample_film }
import ./outlook
import ./session

pub fn export_lined_script() {
  download("lined script.html", "text/html", lined_script_html(session.film).text())
}

pub fn export_reshoots() {
  download("reshoots.csv", "text/csv", reshoot_csv(session.film))
}

pub fn export_project() {
  download("project.json", "application/json", json.encode(session.film))
}

fn download(name: Str, content_type: Str, text: Str) {
  Files.download(Files.from_bytes("{session.film.title} - {name}", content_type, text.bytes))
}

pub action open_project(file: File) {
  restart if running

  text = await Files.read_text(file)
  if text is some(found) and json.try_decode<Production>(found) is some(film) {
    await offer_to_open(film)
  } else {
    toasts.show("That isn't a project file from this page, or it's damaged.", kind: :error)
  }
}

pub action open_sample() {
  skip if running

  await offer_to_open(sample_film())
}

fn offer_to_open(film: Production) {
  detail = "This replaces “{session.film.title}”. To keep that, export its project file first."
  if await dialog.confirm("Open “{film.title}”?", detail: detail, accept: "Open") {
    outlook.imagine_losing(none)
    session.replace_film(film)
  }
}
