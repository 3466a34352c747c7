import widgets/tooltips
import ./state/outlook
import ./state/session
import ./views/card_panel { CardPanel, WhatIfBanner }
import ./views/overview { Overview }
import ./views/reshoot_panel { ReshootPanel }
import ./views/sheet { Sheet }
import ./views/top_bar { TopBar }

view Page() {
  <div class="app dark">
    <TopBar/>
    <Overview/>
    <div class="workspace">
      <CardPanel/>
      <main class="desk">
        if outlook.suspect is some(id) { <WhatIfBanner id={id}/> }
        <div class="sheets">
          for position, scene in session.film.script key position {
            <Sheet
              position={position}
              scene={scene}
              held={outlook.held}
              recorded={session.film.cards}
            />
          }
        </div>
      </main>
      <ReshootPanel/>
    </div>
    <tooltips.Tooltips/>
  </div>
}
