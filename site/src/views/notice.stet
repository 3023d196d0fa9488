// The notice from the fence, with how he took each machine that has come.
import ../art/machine_art { MachineArt }
import ../calendar
import ../game { Game }
import ../machines { Machine }
import ../words
import ./verdict { Verdict }

pub view Notice(game: Game) {
  next = machines.next_after(game.day)

  <section class="notice sheet" aria-label="The notice on the fence">
    <header>
      <h2>"Notice of works"</h2>
      if next is some(machine) {
        days = calendar.days_since_start(machine.day) - calendar.days_since_start(game.day)
        <p class="countdown">"{machine.title} in {days} days"</p>
      }
    </header>
    <ol>
      for machine in Machine.all {
        <li class.next={next == machine}>
          <Thumbnail machine={machine}/>
          <p>
            <strong>{machine.title}</strong>
            if game.reactions_to(machine).last() is some(reaction) {
              <Verdict reaction={reaction}/>
            } else {
              <span class="date">{calendar.date(machine.day)}</span>
            }
            <small>{words.qualities(machine.noise)}</small>
          </p>
        </li>
      }
    </ol>
  </section>
}

view Thumbnail(machine: Machine) {
  is_tall = machine is :scaffolding | :pile_driver

  <div class="thumbnail" aria-hidden="true">
    <svg viewBox={if is_tall { "-130 -270 260 280" } else { "-100 -160 180 180" }}>
      <MachineArt machine={machine}/>
    </svg>
    <b>"{machine.number()}"</b>
  </div>
}
