// What has just happened, and a close look at his ears, his tail and his appetite.
import ../advice { advice_for }
import ../art/dog_art { DogArt }
import ../art/treat_art { TreatArt }
import ../game { Game }
import ../narration
import ../signs { Appetite, Ears, Tail, signs_of }

table ears_words(ears: Ears) -> Str {
  :loose    => "Soft and loose"
  :pricked  => "Pricked up"
  :sideways => "Out to the sides"
  :back     => "Pulled back"
  :flat     => "Pinned flat"
}

table tail_words(tail: Tail) -> Str {
  :resting   => "Lying easy"
  :wagging   => "Wagging"
  :stiff     => "Stiff and still"
  :tucked    => "Tucked under"
  :trembling => "Tucked, trembling"
}

table appetite_words(appetite: Appetite) -> Str {
  :eager      => "Gobbles his treat"
  :slow       => "Nibbles slowly"
  :leaves_it  => "Sniffs, leaves it"
  :turns_away => "Won't look at it"
}

pub view Reading(game: Game) {
  // The buttons can be pressed while he's scrolled out of sight, where a sign would warn nobody.
  task show_each_bad_sign {
    run while game.dog.shows_bad_sign() and not game.is_over()
    restart on game.diary.size

    await next_draw()
    Window.scroll_into_view("reading")
  }

  signs = signs_of(game.dog)

  <div id="reading" class="reading" class.bad-sign={game.dog.shows_bad_sign()} role="status">
    <p class="story">{narration.story(game)}</p>
    if not game.is_over() { <p class="advice">{advice_for(game)}</p> }
    <ul class="signs">
      <Sign
        title="Ears"
        meaning="the noise"
        words={ears_words(signs.ears)}
        is_bad={signs.ears.is_bad}
      >
        <svg
          class="head pose-{signs.reaction?.name else "waiting"}"
          viewBox="-165 -250 220 220"
          aria-hidden="true"
        >
          <DogArt rescue={game.dog.rescue} signs={signs}/>
        </svg>
      </Sign>
      <Sign
        title="Tail"
        meaning="how he's coping"
        words={tail_words(signs.tail)}
        is_bad={signs.tail.is_bad}
      >
        <svg
          class="rump"
          viewBox={if signs.tail.is_bad { "8 -112 136 136" } else { "36 -152 160 160" }}
          aria-hidden="true"
        >
          <DogArt rescue={game.dog.rescue} signs={signs}/>
        </svg>
      </Sign>
      <Sign
        title="Appetite"
        meaning="his stress"
        words={appetite_words(signs.appetite)}
        is_bad={signs.appetite.is_bad}
      >
        <svg viewBox="-40 -40 80 80" aria-hidden="true"><TreatArt appetite={signs.appetite}/></svg>
      </Sign>
    </ul>
  </div>
}

view Sign(title: Str, meaning: Str, words: Str, is_bad: Bool, children: view()) {
  <li class.bad={is_bad}>
    <div class="lens">children()</div>
    <p>
      <small><b>{title}</b><span class="meaning">" · {meaning}"</span></small>
      <strong>{words}</strong>
    </p>
  </li>
}
