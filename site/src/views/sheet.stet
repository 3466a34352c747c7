// One scene of the script, with a lane beside it for each take.
import ../rules/cards { Cards }
import ../rules/coverage { coverage_of }
import ../rules/scenes { Line, Scene }
import ../rules/takes { Take }
import ../rules/wording { describe_coverage, tone }
import ../state/navigation
import ./lanes { Bridge, LaneHead, Segment }

// `held` differs from `recorded` while a card is imagined lost.
pub view Sheet(position: Int, scene: Scene, held: Cards, recorded: Cards) {
  <section class="script-sheet light" id="scene-{position}" aria-label="Scene {scene.number}">
    <header class="script-row">
      <h2 class="script-text">
        <span class="scene-number">{scene.number}</span>" {scene.heading}"
      </h2>
      for index, clip in scene.clips key index { <LaneHead slate={clip.slate} held={held}/> }
    </header>
    for at, line in scene.lines key at {
      covered = coverage_of(scene.clips, held, at)
      is_casualty = covered is :unseen and coverage_of(scene.clips, recorded, at) is not :unseen
      <Action paragraphs={line.lead_in} clips={scene.clips} before={at} held={held}/>
      <div
        class="script-row speech {tone(covered)}"
        class.spotlit={navigation.is_spotlit(position, at)}
        id="line-{position}-{at}"
      >
        <Speech
          line={line}
          number={at + 1}
          verdict={if is_casualty { "Would be lost" } else { describe_coverage(covered, held) }}
        />
        for index, clip in scene.clips key index { <Segment clip={clip} line={at} held={held}/> }
      </div>
    }
    <Action paragraphs={scene.ending} clips={scene.clips} before={scene.lines.size} held={held}/>
  </section>
}

view Speech(line: Line, number: Int, verdict: Str) {
  <div class="script-text">
    <div class="margin">
      <span class="line-number">"{number}"</span><span class="verdict">{verdict}</span>
    </div>
    <p>
      <span class="cue">
        {line.speaker} if not line.aside.is_empty() { <i>" {line.aside}"</i> }
      </span>
      {line.words}
    </p>
  </div>
}

// The action that stands above the speech at `before`.
view Action(paragraphs: [Text], clips: [Take], before: Int, held: Cards) {
  if not paragraphs.is_empty() {
    <div class="script-row action">
      <div class="script-text">
        for at, paragraph in paragraphs key at { <p>{paragraph}</p> }
      </div>
      for index, clip in clips key index { <Bridge clip={clip} before={before} held={held}/> }
    </div>
  }
}
