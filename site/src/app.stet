import ./art/scene { Scene }
import ./noise { Noise }
import ./session
import ./views/shelter { Shelter }

view Page() {
  <div class="page light">
    if session.current is some(game) {
      <h1>"{game.dog.rescue.title} is home"</h1>
      <Scene game={game} plan={Noise(1, 0, 3)}/>
    } else {
      <Shelter on.adopt={session.adopt(value)}/>
    }
  </div>
}
