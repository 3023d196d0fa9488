// The screen on which the six weeks are played.
import icons { Icon }
import widgets/dialog
import ../art/scene { Scene }
import ../calendar { Day, last_day }
import ../game { Game }
import ../session
import ./diary { Diary }
import ./ending { Ending }
import ./guide { Guide }
import ./moves { Moves }
import ./notice { Notice }
import ./planner { Planner }
import ./reading { Reading }
import ./sleep_map { SleepMap }

pub view Home(game: Game) {
  var looked_at: Day = last_day
  var is_guide_open = false

  action leave() {
    skip if running

    // Another tab may begin a new game while the question is open.
    (rescue, seed) = (game.dog.rescue, game.seed)
    title = "Start again at the shelter?"
    detail = "{rescue.title}'s diary and map will be erased."
    if await dialog.confirm(
      title,
      detail: detail,
      accept: "Erase and start again",
      is_destructive: true,
    ) {
      session.start_over(rescue, seed)
    }
  }

  <div class="home">
    <header>
      <h1 tabindex="-1" autofocus>"The Dog Next to Construction"</h1>
      <p class="today">"{calendar.weekday(game.day)}, {calendar.date(game.day)}"</p>
      <nav aria-label="Options">
        <button
          class="ghost"
          aria-label="Sound"
          aria-pressed={session.is_sound_on}
          on.click={session.toggle_sound()}
        >
          <Icon name={if session.is_sound_on { icons.volume_2 } else { icons.volume_x }}/>
          <span>"Sound"</span>
        </button>
        <button class="ghost" aria-label="How to read him" on.click={@is_guide_open = true}>
          <Icon name={icons.book_open}/>
          <span>"How to read him"</span>
        </button>
        <button class="ghost" aria-label="Start again" on.click={leave()}>
          <Icon name={icons.rotate_ccw}/>
          <span>"Start again"</span>
        </button>
      </nav>
    </header>
    <main>
      <section class="room sheet" aria-label="At home">
        <Scene game={game} plan={session.plan}/>
        <Reading game={game}/>
        if game.is_over() {
          <Ending game={game} looked_at={edit @looked_at} on.leave={leave()}/>
        } else {
          <div class="plan"><Planner plan={session.plan} on.arrange={session.arrange(value)}/></div>
          <div class="act"><Moves game={game}/></div>
        }
      </section>
      <div class="papers">
        <Notice game={game}/>
        if not game.is_over() {
          <SleepMap game={game} plan={session.plan} on.arrange={session.arrange(value)}/>
        } else if session.look_back(@looked_at) is some(then) {
          <SleepMap game={then} plan={none}/>
        }
      </div>
      <Diary game={game}/>
    </main>
    if @is_guide_open {
      <Guide rescue={game.dog.rescue} on.close={@is_guide_open = false}/>
    }
  </div>
}
