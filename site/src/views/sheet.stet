// One scene of the script, with a lane beside it for each take.
import icons { Icon }
import ../rules/coverage { coverage_of }
import ../rules/production { Lane }
import ../rules/scenes { Line, Scene }
import ../rules/stretches { Stretch }
import ../rules/takes { Take }
import ../rules/wording { describe_coverage, tone }
import ../state/drawing
import ../state/forms
import ../state/ids { line_id, scene_id }
import ../state/jumps
import ../state/outlook
import ../state/session
import ./lanes { Bridge, LaneHead, Segment, SpareSegment }

pub view Sheet(position: Int, scene: Scene) {
  live stroke = drawing.stroke_in(position)
  live clips = drawing.preview(scene.clips, @stroke)
  live new_take = if @stroke?.lane.index == scene.clips.size { @stroke?.stretch() } else { none }

  <section
    class="script-sheet light"
    style.--lanes="{scene.clips.size + 1}"
    id={scene_id(position)}
    aria-label="Scene {scene.number}"
  >
    <header class="script-row">
      <h2 class="script-text">
        <span class="scene-number">{scene.number}</span>" {scene.heading}"
      </h2>
      for index, clip in scene.clips key index {
        <LaneHead clip={clip} on.click={forms.open(:logged_take(Lane { scene: position, index }))}/>
      }
      if not scene.lines.is_empty() {
        <button
          class="plain lane lane-head spare"
          aria-label="New take in scene {scene.number}"
          on.click={forms.log_take(position, Stretch.between(0, scene.lines.size - 1))}
        >
          <Icon name={icons.circle_plus}/>"New take"
        </button>
      }
    </header>
    for at, line in scene.lines key at {
      <Action paragraphs={line.lead_in} clips={@clips} before={at}/>
      <Speech
        scene={position}
        at={at}
        line={line}
        clips={@clips}
        is_in_new_take={@new_take?.has(at) == true}
      />
    }
    <Action paragraphs={scene.ending} clips={@clips} before={scene.lines.size}/>
  </section>
}

view Speech(scene: Int, at: Int, line: Line, clips: [Take], is_in_new_take: Bool) {
  live covered = coverage_of(clips, outlook.cards, at)
  live is_only_imagined =
    @covered is :unseen and coverage_of(clips, session.film.cards, at) is not :unseen

  <div
    class="script-row speech {tone(@covered)}"
    class.spotlit={jumps.is_spotlit(scene, at)}
    id={line_id(scene, at)}
  >
    <div class="script-text">
      <div class="margin">
        <span class="line-number">"{at + 1}"</span>
        <span class="verdict">
          if @is_only_imagined {
            "Would lose"
          } else {
            {describe_coverage(@covered, outlook.cards)}
          }
        </span>
      </div>
      <p>
        <span class="cue">
          {line.speaker} if not line.aside.is_empty() { <i>" {line.aside}"</i> }
        </span>
        {line.words}
      </p>
    </div>
    for index, clip in clips key index {
      <Segment clip={clip} lane={Lane { scene, index }} line={at}/>
    }
    <SpareSegment lane={Lane { scene, index: clips.size }} line={at} is_inked={is_in_new_take}/>
  </div>
}

// The action that stands above the speech at `before`.
view Action(paragraphs: [Text], clips: [Take], before: Int) {
  if not paragraphs.is_empty() {
    <div class="script-row action">
      <div class="script-text">
        for at, paragraph in paragraphs key at { <p>{paragraph}</p> }
      </div>
      for index, clip in clips key index { <Bridge clip={clip} before={before}/> }
      <div class="lane"></div>
    </div>
  }
}
