import icons { Icon }
import ../rules/cards { Card, CardId, Kind, ink }
import ../state/forms
import ../state/outlook
import ../state/session
import ./copy_list { CopyList }
import ./wipe_switch { WipeSwitch }

pub view CardPanel() {
  <aside class="panel cards" aria-label="Cards">
    <FirstBackups/>
    <h2>"Cards"</h2>
    <p class="muted">"Ask “What if?” to see what the editor would lack without one."</p>
    <Tiles kind={:card}/>
    <h2>"Drives"</h2>
    <Tiles kind={:drive}/>
  </aside>
}

view FirstBackups() {
  labels = outlook.to_back_up_first.map(id => outlook.cards[id].label)

  if labels.is_empty() {
    <p class="first-backups muted">"No line depends on one card or drive."</p>
  } else {
    <p class="first-backups one-place">"Back up first: " <b>{labels.join(", ")}</b></p>
  }
}

view Tiles(kind: Kind) {
  for id, card in session.film.cards key id {
    if card.kind == kind { <CardTile id={id} card={card}/> }
  }
  <button on.click={forms.open(:card(kind, none))}>
    <Icon name={icons.plus}/>"Add a {kind.name}"
  </button>
}

view CardTile(id: CardId, card: Card) {
  live is_suspect = outlook.suspect == id
  live at_stake = outlook.lines_at_stake(id)

  <article
    class="memory-card ink-{ink(id)}"
    class.drive={card.kind == :drive}
    class.lost={card.is_lost or @is_suspect}
    class.wiped={card.is_wiped}
  >
    <header>
      <h3>
        if card.kind == :drive { <Icon name={icons.hard_drive}/> }
        {card.label}
      </h3>
      <div>
        <span class="take-count">{session.film.takes_on(id).with_noun("take", "takes")}</span>
        <button
          class="plain"
          aria-label="Edit {card.kind.name} {card.label}"
          on.click={forms.open(:card(card.kind, id))}
        >
          <Icon name={icons.pencil}/>
        </button>
      </div>
    </header>
    <p class="stake" class.one-place={@at_stake > 0}>{describe_stake(card.is_lost, @at_stake)}</p>
    if outlook.to_back_up_first.has(id) {
      <p class="first-backup one-place"><Icon name={icons.shield_alert}/>"Back up first"</p>
    }
    <footer>
      <button
        class="small"
        aria-label="What if {card.label} is unreadable?"
        aria-pressed={@is_suspect}
        disabled={card.is_lost or card.is_wiped}
        on.click={outlook.imagine_losing(if @is_suspect { none } else { id })}
      >
        "What if?"
      </button>
      <label>
        <input
          type="checkbox"
          role="switch"
          aria-label="{card.label} is lost"
          checked={card.is_lost}
          disabled={card.is_wiped}
          on.change={session.change(film => film.set_lost(id, checked))}
        />
        "Lost"
      </label>
    </footer>
    if card.kind == :card { <Backups id={id} card={card}/> }
  </article>
}

view Backups(id: CardId, card: Card) {
  <div class="backups">
    <CopyList card={id}/>
    <footer>
      <button class="small" aria-label="Back up {card.label}" on.click={forms.open(:backup(id))}>
        "Back up"
      </button>
      <WipeSwitch id={id} card={card}/>
    </footer>
  </div>
}

table describe_stake(is_lost: Bool, lines: Int) -> Text {
  false | 0 => "No line depends on it alone"
  false | _ => "The only picture of {lines.with_noun("line", "lines")}"
  true  | 0 => "Losing it cost no lines"
  true  | _ => "Recovering it would save {lines.with_noun("line", "lines")}"
}

pub view WhatIfBanner(id: CardId) {
  live label = session.film.cards[id].label
  live at_stake = outlook.lines_at_stake(id)
  live cost = if @at_stake == 0 { "no lines" } else { @at_stake.with_noun("line", "lines") }

  <div class="what-if" role="status">
    <p>
      <strong>"If {@label} were unreadable, the editor would lose {@cost}."</strong>
      <small>"This is only a preview. It isn't saved or exported."</small>
    </p>
    <button class="small" on.click={session.change(film => film.set_lost(id, true))}>
      "Mark it lost"
    </button>
    <button class="small primary" on.click={outlook.imagine_losing(none)}>"End preview"</button>
  </div>
}
