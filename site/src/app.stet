// The page's frame, and the keys and buttons that work the game.
import icons { Icon }
import router
import widgets/shortcuts { Command }
import widgets/tooltips { Tooltips }
import ./game
import ./pause
import ./pilot
import ./rules/inspection { Approved }
import ./sounds
import ./speaker { BrowserSpeaker, Speaker }
import ./views/banner { Banner }
import ./views/desk { Desk }
import ./views/header_button { HeaderButton }
import ./views/help { Help }
import ./views/nights { Nights }
import ./views/pad { Pad }
import ./views/picker { Picker }
import ./views/stage { Stage }
import ./views/ticket { Ticket }
import ./views/workshop { Workshop }

with Speaker = BrowserSpeaker {}

type Action = restart | tow | hint | valet | next | sound | help
type Dialog = help | nights | workshop

const commands: List<Command<Action>> = [
  Command { id: :restart, label: "Start this garage again", keys: "r" },
  Command { id: :restart, label: "Start again, on any keyboard layout", keys: "backspace" },
  Command { id: :tow, label: "Get a tow back through the last gate", keys: "t" },
  Command { id: :hint, label: "Ask which gate to take next", keys: "h" },
  Command { id: :valet, label: "Watch the valet do it from the start", keys: "v" },
  Command { id: :next, label: "Go on, once you've parked", keys: "enter" },
  Command { id: :sound, label: "Turn the sound on or off", keys: "m" },
  Command { id: :help, label: "Read the regulations", keys: "?" },
]

var listener = shortcuts.Listener()
var dialog: Dialog? = none

fn run(chosen: Action) {
  take_the_keys()
  match chosen {
    :restart => game.restart()
    :tow => game.ask_for_tow()
    :hint => game.ask_for_hint()
    :valet => game.call_valet()
    :next => if game.visit.is_parked() { game.open_next() }
    :sound => sounds.toggle()
    :help => show(:help)
  }

  // This comes last, since the press may have been to mute the sound or unmute it.
  sounds.wake()
}

// A dialog keeps the keys to itself, so any that are down would seem to stay down.
fn show(chosen: Dialog) {
  pilot.release_all()
  pause.begin()
  @dialog = chosen
}

fn back_to_game() {
  @dialog = none
  pause.end()
  sounds.wake()
  take_the_keys()
}

fn open_garage(number: Int) {
  back_to_game()
  game.open(number)
}

fn play_home_made(approved: Approved) {
  back_to_game()
  game.open_home_made(approved)
}

// A link is opened when the page loads, and when one is pasted into the address or reached by Back.
task follow_address {
  restart on router.fragment()

  if router.fragment() == game.fragment { return }
  @dialog = none
  pause.end()
  take_the_keys()
  game.open_link(router.fragment())
}

// If a button kept the focus, the brake would press it again.
fn take_the_keys() { Window.focus("game") }

fn press(event: KeyEvent) {
  // Someone who has tabbed to a button expects these to press it.
  if event.key is " " | "Enter" and not event.target_is_self { return }

  // A Mac doesn't report keys that are let go while Command is down.
  if event.meta { pilot.release_all() }
  if event.ctrl or event.meta or event.alt { return }
  if pilot.control_for(event.code) is some(control) {
    event.prevent_default()
    game.touch(event.code, control)
    sounds.wake()
    take_the_keys()
  } else if not event.repeat and @listener.press(event, commands) is some(chosen) {
    run(chosen)
  }
}

view Page() {
  <main
    id="game"
    class="dark"
    tabindex="-1"
    autofocus
    on.keydown={press(event)}
    on.keyup={pilot.release(event.code)}
  >
    <header>
      <h1>"An Unusual Parking Request"</h1>
      <Picker on.pick={open_garage(value)} on.nights={show(:nights)} on.workshop={show(:workshop)}/>
      <div class="tools">
        <Tool does={:restart} name="Restart"><Icon name={icons.undo_2}/></Tool>
        <Tool does={:tow} name="Tow"><Icon name={icons.truck}/></Tool>
        <Tool does={:hint} name="Hint"><Icon name={icons.lightbulb}/></Tool>
        <Tool does={:valet} name="Valet"><Icon name={icons.concierge_bell}/></Tool>
        <Tool does={:help} name="Help"><Icon name={icons.circle_question_mark}/></Tool>
        <Tool does={:sound} name={if sounds.is_muted { "Unmute" } else { "Mute" }}>
          <Icon name={if sounds.is_muted { icons.volume_x } else { icons.volume_2 }}/>
        </Tool>
      </div>
    </header>
    // Some browsers let a finger start the sound only as it lifts.
    <div class="play" on.pointerdown={sounds.wake()} on.pointerup={sounds.wake()}>
      <div class="window">
        <Stage/>
        if game.visit.is_parked() { <Banner/> }
      </div>
      <Desk>
        if game.visit.is_parked() {
          <button class="primary next" on.click={run(:next)}>
            "Next garage" <Icon name={icons.corner_down_left}/>
          </button>
        } else {
          <Pad/>
        }
      </Desk>
    </div>
    <Ticket/>
    if @dialog is some(:help) {
      <Help on.close={back_to_game()}><shortcuts.Sheet commands={commands}/></Help>
    } else if @dialog is some(:nights) {
      <Nights on.pick={open_garage(value)} on.close={back_to_game()}/>
    } else if @dialog is some(:workshop) {
      <Workshop on.play={play_home_made(value)} on.close={back_to_game()}/>
    }
    <Tooltips/>
  </main>
}

view Tool(does: Action, name: Str, children: view()) {
  command = commands.first_where(it => it.id == does) else return

  <HeaderButton
    class="ghost"
    aria-label={name}
    data-tip={command.label}
    data-tip-keys={command.keys.upper_ascii()}
    on.press={run(does)}
  >
    children()
    if does != :sound { <span class="tool-name">{name}</span> }
  </HeaderButton>
}
