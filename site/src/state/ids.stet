// The ids that the views give the script's elements, and by which other code finds them. Scenes and
// lines go by their positions.
pub const sheets_id = "sheets"

pub fn scene_id(scene: Int) -> HtmlName { "scene-{scene}" }

pub fn line_id(scene: Int, line: Int) -> HtmlName { "line-{scene}-{line}" }
