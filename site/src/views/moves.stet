// The things that the player can do with a turn, and ending the day.
import icons { Icon }
import ../chart { Mark }
import ../game { Game, Move, turns_a_day }
import ../session
import ../words

table forecast(mark: Mark) -> Str {
  :sleeps  => "Rested, he'd sleep through it."
  :copes   => "Rested, he'd cope with it."
  :upset   => "It would upset him."
  :unknown => "You don't know yet."
}

pub view Moves(game: Game) {
  has_turns = game.turns_left > 0

  // A noise now could be too much for him. With no turns left, none can be made.
  is_risky = has_turns and game.dog.shows_bad_sign()

  <div class="moves">
    <p class="forecast">
      <strong>"{words.practice(session.plan)}: "</strong>{forecast(chart.mark(game, session.plan))}
    </p>
    <p class="turns">
      for turn in 0..turns_a_day { <i class.spent={turn >= game.turns_left}></i> }
      <span>"{game.turns_left.with_noun("turn", "turns")} left"</span>
    </p>
    <MoveButton
      game={game}
      move={:practice(session.plan)}
      is_advised={has_turns and not is_risky}
      is_risky={is_risky}
    >
      if is_risky {
        <Icon name={icons.triangle_alert}/>
        "Push on anyway"
      } else {
        <Icon name={icons.radio}/>
        "Make the noise"
      }
    </MoveButton>
    <MoveButton game={game} move={:keep_going(session.plan)} is_advised={false} is_risky={is_risky}>
      <Icon name={if is_risky { icons.triangle_alert } else { icons.repeat }}/>
      "Keep going"
    </MoveButton>
    <MoveButton game={game} move={:settle} is_advised={is_risky}>
      <Icon name={icons.bone}/>
      "Let him settle"
    </MoveButton>
    <MoveButton game={game} move={:move_bed} is_advised={false}>
      <Icon name={icons.arrow_left_right}/>
      "Move his bed"
    </MoveButton>
    <MoveButton game={game} move={:next_day} is_advised={not has_turns}>
      <Icon name={icons.moon}/>
      "End the day"
    </MoveButton>
  </div>
}

// A button that's really disabled would lose the keyboard's focus after every move.
view MoveButton(
  game: Game,
  move: Move,
  is_advised: Bool,
  is_risky: Bool = false,
  children: view(),
) {
  <button
    class.primary={is_advised}
    class.risky={is_risky}
    aria-disabled={session.is_paused or not game.allows(move)}
    on.click={session.play(move)}
  >
    children()
  </button>
}
