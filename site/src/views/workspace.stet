// The script or the take log, with the cards and the reshoots on either side if there's room.
import widgets/tabs
import ../state/drawing
import ../state/ids { sheets_id }
import ../state/navigation
import ../state/outlook
import ../state/session
import ./card_panel { CardPanel, WhatIfBanner }
import ./help { Welcome }
import ./log_table { LogTable }
import ./pen_bar { PenBar }
import ./reshoot_panel { ReshootPanel }
import ./sheet { Sheet }

pub view Workspace() {
  <div class="workspace">
    if not navigation.is_narrow { <CardPanel/> }
    <main class="desk">
      if session.is_unreadable {
        <p class="alert danger" role="alert">
          "The film that was saved here can't be read, so this is the sample. Open your project "
          "file to go on."
        </p>
      }
      if outlook.suspect is some(id) { <WhatIfBanner id={id}/> }
      <tabs.Panel id="parts" class="part">
        // The script is only hidden, so that it's still at the same line when it comes back.
        <Script hidden={navigation.part != :script}/>
        match navigation.part {
          :script => {}
          :log => <LogTable/>
          :cards => <CardPanel/>
          :reshoots => <ReshootPanel/>
        }
      </tabs.Panel>
    </main>
    if not navigation.is_narrow { <ReshootPanel/> }
  </div>
}

view Script(...div) {
  <div class="part" ...>
    <PenBar/>
    <div
      class="sheets"
      id={sheets_id}
      on.touchmove={if drawing.stroke is not none { event.prevent_default() }}
    >
      <Welcome/>
      for position, scene in session.film.script key position {
        <Sheet position={position} scene={scene}/>
      }
    </div>
  </div>
}
