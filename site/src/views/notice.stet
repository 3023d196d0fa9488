// The notice from the fence, with how he took each machine's mornings, and the stars so far.
import ../art/machine_art { MachineArt }
import ../calendar
import ../game { Game }
import ../machines { Machine }
import ../stars { most_stars }
import ../words
import ./verdict { Verdict }

pub view Notice(game: Game) {
  next = machines.next_after(game.day)
  working = machines.working_on(game.day)

  <section class="notice sheet" aria-label="The notice on the fence">
    <header>
      <h2>"Notice of works"</h2>
      if next is some(machine) {
        days = calendar.days_since_start(machine.day) - calendar.days_since_start(game.day)
        <p class="countdown">"{machine.title} in {days} days"</p>
      }
    </header>
    <ol>
      for machine in Machine.all {
        <li class.next={next == machine} class.working={working == machine}>
          <Thumbnail machine={machine}/>
          <p>
            <strong>{machine.title}</strong>
            if working == machine {
              <span class="at-work">"At work"</span>
            } else {
              <span class="date">{calendar.date(machine.day)}</span>
            }
            <small>{words.qualities(machine.noise)}</small>
          </p>
          <Mornings game={game} machine={machine}/>
        </li>
      }
    </ol>
    <p class="score">"{stars.total(game)} of {most_stars} stars"</p>
  </section>
}

view Mornings(game: Game, machine: Machine) {
  reactions = game.reactions_to(machine)

  <div class="mornings">
    for day in machine.day..=machine.last_morning() {
      if reactions.get(day - machine.day) is some(reaction) {
        <Verdict reaction={reaction}/>
      } else {
        <span class="to-come">{calendar.weekday(day).first_bytes(3)}</span>
      }
    }
  </div>
}

view Thumbnail(machine: Machine) {
  is_tall = machine is :scaffolding | :pile_driver

  <div class="thumbnail" aria-hidden="true">
    <svg viewBox={if is_tall { "-130 -270 260 280" } else { "-100 -160 180 180" }}>
      <MachineArt machine={machine}/>
    </svg>
    <b>"{machine.number()}"</b>
  </div>
}
