import ./session
import ./views/home { Home }
import ./views/shelter { Shelter }

view Page() {
  <div class="page light">
    if session.current is some(game) {
      <Home game={game}/>
    } else {
      <Shelter on.adopt={session.adopt(value)}/>
    }
  </div>
}
