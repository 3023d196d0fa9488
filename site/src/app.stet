import ./session
import ./views/shelter { Shelter }

view Page() {
  <div class="page light">
    if session.current is some(game) {
      <h1>"{game.dog.rescue.title} is home"</h1>
    } else {
      <Shelter on.adopt={session.adopt(value)}/>
    }
  </div>
}
