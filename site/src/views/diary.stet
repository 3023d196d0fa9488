// The diary's pages, one for each week, with every noise that he has heard in the order it came.
import ../art/ripples { Glyph }
import ../calendar { Day, days_a_week }
import ../game { Entry, Game }
import ../words
import ./verdict { Verdict }

pub view Diary(game: Game) {
  <section class="diary" aria-label="The diary">
    <header>
      <h2>"{game.dog.rescue.title}'s diary"</h2>
      <p class="total">"{game.diary.size.with_noun("noise", "noises")}"</p>
    </header>
    <div class="weeks">
      for week in 1..=calendar.week_of(game.day) {
        <article class="sheet">
          <h3>
            if week == calendar.week_of(calendar.last_day) {
              "The day itself"
            } else {
              "Week {week}"
            }
          </h3>
          for day in (week - 1) * days_a_week..=min(week * days_a_week - 1, game.day) {
            <DayPage game={game} day={day}/>
          }
        </article>
      }
    </div>
  </section>
}

view DayPage(game: Game, day: Day) {
  first = game.diary.count(entry => entry.day < day)
  entries = game.diary.filter(entry => entry.day == day)

  <h4>"{calendar.weekday(day)}, {calendar.date(day)}"</h4>
  if game.woke_in[day] == :kitchen { <p class="where">"In the kitchen this morning."</p> }
  if entries.is_empty() {
    <p class="blank">
      if day == game.day { "Nothing yet today." } else { "A quiet day." }
    </p>
  } else {
    <ol>
      for i, entry in entries key i { <Line number={first + i + 1} entry={entry}/> }
    </ol>
  }
}

view Line(number: Int, entry: Entry) {
  <li class.unplanned={entry.source != :practice}>
    <span class="count">"{number}"</span>
    <Glyph noise={entry.noise}/>
    <p>
      <span class="what">{words.happening(entry)}</span>
      match entry.source {
        :practice => {}
        :accident(_) => <small>"By accident: {words.qualities(entry.noise)}"</small>
        :machine(_) => <small>"From the site: {words.qualities(entry.noise)}"</small>
      }
    </p>
    <Verdict reaction={entry.reaction}/>
  </li>
}
