// The whole film at a glance: the totals, and a strip with a frame for each line.
import ../rules/scenes { Scene }
import ../rules/stretches { Stretch }
import ../rules/tally { verdicts_in }
import ../rules/wording { describe_coverage, tone }
import ../state/jumps
import ../state/outlook
import ../state/session

pub view Overview() {
  <section class="overview" aria-label="Coverage">
    <dl class="totals">
      <div class="unseen"><dt>"No picture"</dt><dd>"{outlook.totals.unseen()}"</dd></div>
      <div class="one-place"><dt>"In one place"</dt><dd>"{outlook.totals.in_one_place()}"</dd></div>
      <div class="safe"><dt>"Safe on two or more"</dt><dd>"{outlook.totals.safe()}"</dd></div>
      if outlook.totals.not_shot() > 0 {
        <div class="not-shot"><dt>"Not shot"</dt><dd>"{outlook.totals.not_shot()}"</dd></div>
      }
    </dl>
    <div class="strip">
      for position, scene in session.film.script key position {
        if not scene.lines.is_empty() { <SceneFrames position={position} scene={scene}/> }
      }
    </div>
  </section>
}

view SceneFrames(position: Int, scene: Scene) {
  <div class="strip-scene" style.flex-grow="{scene.lines.size}">
    <button
      class="plain strip-heading"
      aria-label="Go to scene {scene.number}"
      on.click={jumps.show_lines(position, Stretch.between(0, 0))}
    >
      <b>{scene.number}</b>" {scene.heading}"
    </button>
    <div class="frames">
      for at, covered in verdicts_in(scene, outlook.cards) key at {
        verdict = describe_coverage(covered, outlook.cards)
        <button
          class="plain frame {tone(covered)}"
          tabindex="-1"
          aria-label="Scene {scene.number}, line {at + 1}: {verdict}"
          data-tip="Line {at + 1}, {scene.lines[at].speaker}: {verdict}"
          on.click={jumps.show_lines(position, Stretch.between(at, at))}
        ></button>
      }
    </div>
  </div>
}
