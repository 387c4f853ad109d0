// The last screen, which shows from above what happened behind her.
import browser
import icons { Icon }

import ./commands { SoundButton }
import ./current
import ./exit { Exit }
import ./glyphs { HuskGlyph }
import ./paint/overhead { Marking }
import ./playback
import ./rules/game { lantern_count, longest_frame }
import ./session
import ./surface
import ./words

fn animate(canvas: HTMLCanvasElement) {
  pen = canvas.get_context("2d") else return
  playback.restart()
  var last_frame = await Window.next_frame()
  loop {
    overhead.draw(pen, surface.fit(pen), current.outing.film, playback.seconds)
    now = await Window.next_frame()
    playback.advance(min((now - last_frame) / 1000.0, longest_frame))
    last_frame = now
  }
}

pub view Replay() {
  <section class="replay">
    <canvas role="img" aria-label="The maze from above" on.mount={await animate(element)}></canvas>
    <div class="side">
      <Outcome/>
      <Transport/>
      <Legend/>
      <div class="again">
        <Exit to={:title} class="primary"/>
        <Exit to={:same_maze} class="glass"/>
      </div>
    </div>
  </section>
}

view Outcome() {
  state = current.outing.game

  <header>
    if session.is_record { <span class="badge primary">"Your best time yet"</span> }
    // The heading takes the focus, so that a key that's still being pressed can't leave the replay.
    <h1 tabindex="-1" autofocus>
      if state.is_won {
        "You’re out!"
      } else if state.is_caught() {
        "A Husk caught you"
      } else {
        "The corn keeps you"
      }
    </h1>
    <p>"Here’s what happened behind your back."</p>
  </header>
  <dl class="figures">
    <div><dt>"Time"</dt><dd>{words.clock(state.seconds)}</dd></div>
    <div><dt>"Lanterns"</dt><dd>"{state.lanterns_found()} of {lantern_count}"</dd></div>
    <div><dt>"Hedges moved"</dt><dd>"{current.outing.film.moves.size}"</dd></div>
    <div><dt>"Surprises"</dt><dd>"{state.noticed}"</dd></div>
  </dl>
}

view Transport() {
  recording = current.outing.film
  seconds = playback.seconds

  <div class="transport glass">
    <div class="spread">
      <span role="timer">{words.clock(seconds)}</span>
      <span class="moves">"Move {recording.moves_by(seconds).size} of {recording.moves.size}"</span>
      <SoundButton/>
    </div>
    <input
      type="range"
      aria-label="Time in the replay"
      min="0"
      max={recording.length()}
      step="any"
      value={seconds}
      on.input={playback.seek(value)}
    />
    <div class="spread"><Stepper/><SpeedPicker/></div>
  </div>
}

view Stepper() {
  <div class="buttons">
    <button class="ghost icon" aria-label="Previous move" on.click={playback.previous_move()}>
      <Icon name={icons.skip_back}/>
    </button>
    <button
      class="primary icon"
      aria-label={if playback.is_playing { "Pause" } else { "Play" }}
      on.click={playback.toggle()}
    >
      <Icon name={if playback.is_playing { icons.pause } else { icons.play }}/>
    </button>
    <button class="ghost icon" aria-label="Next move" on.click={playback.next_move()}>
      <Icon name={icons.skip_forward}/>
    </button>
  </div>
}

view SpeedPicker() {
  <div class="buttons speeds" role="group" aria-label="Speed">
    for speed in playback.speeds {
      <button
        class="ghost icon"
        aria-pressed={speed == playback.speed}
        on.click={playback.set_speed(speed)}
      >
        "{speed}×"
      </button>
    }
  </div>
}

view Legend() {
  <ul class="legend">
    for marking in Marking.all {
      (red, green, blue) = marking.tint.bytes()
      <li class.dotted={marking == :vanished} style.--tint="rgb({red} {green} {blue})">
        {marking.label}
      </li>
    }
    if current.outing.game.is_haunted() {
      <li class="husk"><HuskGlyph look={:asleep}/>"Husk, asleep"</li>
      <li class="husk"><HuskGlyph look={:held}/>"Husk, held"</li>
      <li class="husk"><HuskGlyph look={:loose}/>"Husk, loose"</li>
    }
    if current.outing.game.is_caught() {
      <li class="husk"><HuskGlyph look={:loose} is_ringed={true}/>"It caught you"</li>
    }
  </ul>
}
