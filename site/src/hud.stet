// What's shown over the picture while she walks.
import browser
import icons { Icon }

import ./commands { ActionButton, LabeledButton, SoundButton }
import ./current
import ./glyphs { LanternGlyph, MirrorGlyph, ScarecrowGlyph }
import ./looking_glass { LookingGlass }
import ./paint/memory_map
import ./rules/field { scarecrow_count }
import ./rules/game { lantern_count }
import ./surface
import ./words

pub view Hud() {
  found = current.outing.game.lanterns_found()

  // The key makes the flash play again for each lantern.
  if found > 0 { <div class="flash" key={found}></div> }
  <div class="hud">
    <Progress found={found}/>
    <div class="corner"><Switches/><MemoryMap/></div>
    if current.outing.game.field.is_mirror_up { <LookingGlass/> }
    <Actions/>
  </div>
}

view Switches() {
  <div class="switches">
    <ActionButton does={:pause} class="glass icon" aria-label="Pause">
      <Icon name={icons.pause}/>
    </ActionButton>
    <SoundButton/>
  </div>
}

view Progress(found: Int) {
  <div class="progress glass">
    <div class="glyphs">
      for lantern in 0..lantern_count { <LanternGlyph is_lit={lantern < found}/> }
    </div>
    <div class="words">
      <p role="status">{words.goal(lantern_count - found)}</p>
      <p role="timer">{words.clock(current.outing.game.seconds)}</p>
    </div>
  </div>
}

fn animate_map(canvas: HTMLCanvasElement) {
  pen = canvas.get_context("2d") else return
  loop {
    memory_map.draw(pen, surface.fit(pen), current.outing.game)
    _ = await Window.next_frame()
  }
}

view MemoryMap() {
  <figure class="map glass">
    <canvas role="img" aria-label="Map" on.mount={await animate_map(element)}></canvas>
    <figcaption>"As you remember it"</figcaption>
  </figure>
}

view Actions() {
  carried = current.outing.game.field.carried()

  <div class="actions">
    <LabeledButton does={:post} disabled={carried == 0}>
      <span class="glyphs">
        for scarecrow in 0..scarecrow_count { <ScarecrowGlyph is_carried={scarecrow < carried}/> }
      </span>
    </LabeledButton>
    <LabeledButton
      does={:pick_up}
      disabled={current.outing.game.field.scarecrow_in_reach() is none}
    >
      <Icon name={icons.hand}/>
    </LabeledButton>
    <LabeledButton does={:turn_around}><Icon name={icons.rotate_cw}/></LabeledButton>
    <MirrorButton/>
  </div>
}

// The count takes the icon's place, since a low window has no room for labels.
view MirrorButton() {
  state = current.outing.game
  wait = state.mirror.whole_seconds_to_wait(state.seconds)

  <LabeledButton
    does={:mirror}
    disabled={wait > 0}
    aria-description={
      if wait > 0 { "Ready in {wait.with_noun("second", "seconds")}" } else { "Ready" }
    }
  >
    <span class="readiness">
      if wait > 0 { "{wait}s" } else { <MirrorGlyph/> }
    </span>
  </LabeledButton>
}
