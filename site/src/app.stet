import widgets/dialog
import ./saving
import ./session
import ./speaker { Speaker, WebSpeaker }
import ./views/home { Home }
import ./views/shelter { Shelter }

with Speaker = WebSpeaker {}

// A game is only erased once the player has said yes.
claim before saving.Saved.erase(_, _, _) { dialog.confirm returned true }

view Page() {
  <div class="page light">
    if session.current is some(game) {
      <Home game={game}/>
    } else {
      <Shelter on.adopt={session.adopt(value)}/>
    }
    <dialog.ConfirmDialog/>
  </div>
}
