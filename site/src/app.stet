import widgets/tooltips
import ./state/session
import ./views/overview { Overview }
import ./views/reshoot_panel { ReshootPanel }
import ./views/sheet { Sheet }

view Page() {
  <div class="app dark">
    <header class="top-bar">
      <hgroup><p>"Lined Script Coverage"</p><h1>{session.film.title}</h1></hgroup>
    </header>
    <Overview/>
    <div class="workspace">
      <main class="desk">
        <div class="sheets">
          for position, scene in session.film.script key position {
            <Sheet position={position} scene={scene} held={session.cards}/>
          }
        </div>
      </main>
      <ReshootPanel/>
    </div>
    <tooltips.Tooltips/>
  </div>
}
