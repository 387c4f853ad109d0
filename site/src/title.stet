// The first screen.
import ./choices { Acreage }
import ./commands { SoundButton }
import ./help { HowToMove }
import ./records
import ./session
import ./words

pub view Title() {
  <section class="title">
    <h1><small>"The "</small>"Restless " <span>"Corn Maze"</span></h1>
    <div class="invitation">
      <p class="lead">
        if choices.is_haunted {
          "Three Husks hunt whenever nobody is looking."
        } else {
          "The hedges move whenever nobody is looking."
        }
      </p>
      <p>
        "Find "
        <b class="flame">"three lost lanterns"</b>
        ", and then get back to the gate. You carry "
        <b class="frost">"two scarecrows"</b> ", whose gaze freezes everything they face."
      </p>
      <SizePicker/>
      <div class="entrance">
        <HauntedSwitch/>
        <button class="primary enter" autofocus on.click={session.start()}>"Enter the maze"</button>
      </div>
      <HowToMove/>
    </div>
    <SoundButton/>
  </section>
}

view SizePicker() {
  <div class="sizes" role="group" aria-label="Size of the maze">
    for size in Acreage.all {
      <button class="glass" aria-pressed={size == choices.acreage} on.click={choices.choose(size)}>
        <b>{size.label}</b>
        <small>"{size.width} × {size.width}"</small>
        if records.best(size, choices.is_haunted) is some(seconds) {
          <small>"Best {words.clock(seconds)}"</small>
        }
      </button>
    }
  </div>
}

view HauntedSwitch() {
  <label class="haunted glass">
    <input
      type="checkbox"
      role="switch"
      checked={choices.is_haunted}
      on.change={choices.set_haunted(checked)}
    />
    "Haunted"
  </label>
}
