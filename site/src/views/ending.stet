// What the six weeks came to. It takes the place of the controls once the pile driver has come.
import ../calendar { Day, last_day }
import ../chart
import ../game { Game }
import ../machines { Machine }
import ../reaction { Reaction }
import ../signs { signs_of }
import ../stars { most_stars }

table headline(reaction: Reaction) -> Str {
  :asleep   => "He slept through the pile driver"
  :curious  => "He wagged at the pile driver"
  :watchful => "He held his nerve"
  :warning  => "It was a hard morning"
  :panic    => "He wasn't ready"
}

// His ears tell a noise that was too much for him from one that he'd have coped with rested.
table epilogue(reaction: Reaction, has_bad_ears: Bool) -> Str {
  :asleep   | _     => "The cups are walking along the shelf, and he's snoring. He'll never know what you did."
  :curious  | _     => "He looks at the wall, then at you, in case this is another of those games with treats."
  :watchful | _     => "He doesn't like it, but he stays in his bed and gets through it. Six weeks ago he couldn't have."
  :warning  | true  => "You take him to the park until it stops. A few more deep, sudden noises might have done it."
  :warning  | false => "You take him to the park until it stops. He'd have coped, but for the stress he was carrying."
  :panic    | true  => "You sit on the floor with him until it stops. He needed more small steps toward deep, sudden noises."
  :panic    | false => "You sit on the floor with him until it stops. He'd have coped, but for the stress he was carrying."
}

// The map shows the end of the day that's being looked back at.
pub view Ending(game: Game, edit looked_at: Day, on.leave) {
  reaction = game.reactions_to(:pile_driver).first() else panic("the pile driver hasn't come")
  practices = game.diary.filter(entry => entry.source == :practice)

  <section class="ending" aria-label="How it ended">
    <h2 tabindex="-1" autofocus>{headline(reaction)}</h2>
    <p>{epilogue(reaction, signs_of(game.dog).ears.is_bad)}</p>
    <div class="stars">
      <h3>"{stars.total(game)} of {most_stars} stars"</h3>
      <ul>
        for machine in Machine.all {
          <li>
            <span>{machine.title}</span>
            <b>"{stars.from_machine(game, machine)} of {stars.most_from(machine)}"</b>
          </li>
        }
      </ul>
    </div>
    <dl>
      <Figure title="Noises he can sleep through" count={chart.count_marked(game, :sleeps)}/>
      <Figure title="Calm practices" count={practices.count(entry => entry.reaction.is_calm())}/>
      <Figure
        title="Warnings in practice"
        count={practices.count(entry => entry.reaction == :warning)}
      />
      <Figure
        title="Times pushed too far"
        count={practices.count(entry => entry.reaction == :panic)}
      />
    </dl>
    <footer>
      <label>
        <span>"Leaf back through the map: "<strong>{calendar.date(@looked_at)}</strong></span>
        <input
          type="range"
          aria-label="Leaf back through the map"
          min="0"
          max={last_day}
          value={edit @looked_at}
        />
      </label>
      <button class="primary" on.click={on.leave()}>"Help another dog"</button>
    </footer>
  </section>
}

view Figure(title: Str, count: Int) {
  <div><dt>{title}</dt><dd>"{count}"</dd></div>
}
