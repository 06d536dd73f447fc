// The panel beside the map, and the labels on it.
import ../rules/timing { allowed_gap }
import ../town/news { Feat }
import ../town/report { Card }
import ./board
import ./game
import ./record
import ./settings

pub view Panel() {
  <aside>
    <header>
      <h1>"Keep the Pour Going"</h1>
      <p>"Concrete expires in an hour, and a pause of over 20 minutes leaves a seam for good."</p>
    </header>
    <Ledger/>
    <Feats/>
    <board.Board/>
    <section aria-label="Slabs">
      <h2>"Slabs" <small>"one link for each load"</small></h2>
      <label class="hold">
        <input
          type="checkbox"
          role="switch"
          checked={game.world.town.holds_new_slabs}
          on.change={game.hold_new_slabs(checked)}
        />
        "Hold my new slabs"
      </label>
      if game.cards.is_empty() {
        <p class="muted">"There are none. Drag one out with the Slab tool."</p>
      }
      // The slab that's chosen comes to the top, where its record can be seen without scrolling.
      for card in game.cards.sorted_by(each_card => each_card.id != game.chosen_slab) {
        <SlabCard card={card}/>
        if card.id == game.chosen_slab {
          if not card.is_finished() { <settings.Settings id={card.id}/> }
          <record.Record id={card.id}/>
        }
      }
    </section>
    <label class="council">
      <input
        type="checkbox"
        role="switch"
        checked={game.world.council.is_active}
        on.change={game.set_council(checked)}
      />
      "Let the council order slabs and dig roads"
    </label>
  </aside>
}

view Ledger() {
  live works = game.world.town.works

  <dl class="ledger" aria-label="Cubic meters of concrete">
    <div><dt>"m³ mixed"</dt><dd>{@works.mixed.with_commas()}</dd></div>
    <div><dt>"carried"</dt><dd>{@works.carried().with_commas()}</dd></div>
    <div><dt>"placed"</dt><dd>{@works.placed().with_commas()}</dd></div>
    <div><dt>"returned"</dt><dd>{@works.returned.with_commas()}</dd></div>
  </dl>
}

view Feats() {
  live done = game.world.feats
  live next = Feat.all.first_where(feat => not @done.has(feat))

  <details class="feats">
    <summary>
      if @next is some(feat) {
        "Try this: {feat.task.lower_ascii()}"
      } else {
        "You've tried it all. Well poured!"
      }
      <small>"{@done.size} / {Feat.all.size}"</small>
    </summary>
    <ul>
      for feat in Feat.all { <li class.done={@done.has(feat)}>{feat.task}</li> }
    </ul>
  </details>
}

view SlabCard(card: Card) {
  <button
    id="card-{card.id}"
    class="plain pour mood-{card.mood.name}"
    aria-expanded={card.id == game.chosen_slab}
    on.click={game.toggle_slab(card.id)}
  >
    <span class="number-tag">{card.id}</span>
    <strong>
      {card.title} if card.is_players { <small>" yours"</small> }
      if card.only_plant is some(only) {
        " " <small class="only plant-{only}">{report.plant_text(only)}</small>
      }
    </strong>
    <span class="volume">"{card.placed} / {card.volume} m³"</span>
    <span class="chain" aria-hidden="true">
      for i, link in card.links key i {
        <i class="load-{link.state.name} plant-{link.plant}" class.seam={link.has_seam}></i>
      }
    </span>
    <span class="outlook">{card.status}</span>
    if card.could_be_saved { <span class="advice">"Another plant could save it"</span> }
  </button>
}

// Each unfinished slab has a label, which fills up as a pause goes on.
pub view Labels() {
  for card in game.cards.filter(each_card => not each_card.is_finished()) {
    (x, y) = game.lens.pixel_of(card.label_at)
    <div class="site-label mood-{card.mood.name}" style.left="{x}px" style.top="{y}px">
      <span class="number-tag">{card.id}</span>
      if card.pause is some(pause) {
        <span class="fuse" class.burning={pause > allowed_gap / 2}>
          <i style.width="{min(pause * 100 / allowed_gap, 100)}%"></i>
        </span>
        if pause > allowed_gap / 2 { "{report.minutes(pause)} min" }
      } else {
        {card.status}
      }
    </div>
  }
}
