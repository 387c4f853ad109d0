// A first-person maze that rearranges itself wherever nobody is looking.
import ./captions { Captions }
import ./commands
import ./controls { DragArea }
import ./exit { Exit }
import ./first_person { FirstPerson }
import ./help { PauseDialog }
import ./hud { Hud }
import ./replay { Replay }
import ./rules/game { Game }
import ./rules/haunt { Haunt }
import ./rules/maze { Maze }
import ./rules/outing { Outing }
import ./session
import ./sound
import ./title { Title }

// Whatever a handler or a task does, a hedge or a Husk moves only in a frame of the session's game.
claim never uses Maze.shifted except [Game.advance]
claim never uses Haunt.advance except [Game.advance]
claim never uses Game.advance except [Outing.advance]
claim never uses Outing.advance except [session.advance]

// Frames come only from the canvas that draws them.
claim never uses session.advance except [FirstPerson]

// A new game starts only from the two screens on which she isn't in the maze.
claim never uses Game.new except [session.start]
claim never uses session.start except [Title, Exit]
claim never uses Exit except [Replay]

// So she leaves a replay only by an Exit, which ignores a press that was meant for the game.
claim never uses session.leave except [Exit]

task night_noises {
  run while session.phase == :walking

  await sound.play_the_night()
}

fn press_key(event: KeyEvent) {
  if session.phase == :walking { controls.hold_key(event) }
  commands.press(event)
}

view Page() {
  // On a phone, this undoes any zoom from another screen.
  if session.phase == :walking {
    <meta name="viewport" content="width=device-width, initial-scale=1, maximum-scale=1"/>
  }
  <main class="dark" on.keydown={press_key(event)} on.keyup={controls.release_key(event)}>
    <FirstPerson/>
    match session.phase {
      :title => <Title/>
      :replay => <Replay/>
      :walking | :paused => {
        <DragArea/>
        <Hud/>
      }
    }
    if session.phase == :paused { <PauseDialog/> }
    <Captions is_walking={session.phase == :walking}/>
  </main>
}
