import ./session
import ./speaker { Speaker, WebSpeaker }
import ./views/home { Home }
import ./views/shelter { Shelter }

with Speaker = WebSpeaker {}

view Page() {
  <div class="page light">
    if session.current is some(game) {
      <Home game={game}/>
    } else {
      <Shelter on.adopt={session.adopt(value)}/>
    }
  </div>
}
