// The screen on which the six weeks are played.
import ../art/scene { Scene }
import ../calendar
import ../game { Game }
import ../session
import ./diary { Diary }
import ./moves { Moves }
import ./notice { Notice }
import ./sleep_map { SleepMap }
import ./planner { Planner }
import ./reading { Reading }

pub view Home(game: Game) {
  <div class="home">
    <header>
      <h1>"The Dog Next to Construction"</h1>
      <p class="today">"{calendar.weekday(game.day)}, {calendar.date(game.day)}"</p>
    </header>
    <main>
      <section class="room sheet" aria-label="At home">
        <div class="picture"><Scene game={game} plan={session.plan}/></div>
        <Reading game={game}/>
        <div class="plan"><Planner plan={session.plan} on.arrange={session.arrange(value)}/></div>
        <div class="act"><Moves game={game}/></div>
      </section>
      <div class="papers">
        <Notice game={game}/>
        <SleepMap game={game} plan={session.plan} on.arrange={session.arrange(value)}/>
      </div>
      <Diary game={game}/>
    </main>
  </div>
}
