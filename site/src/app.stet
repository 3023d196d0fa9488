import widgets/dialog
import ./saving
import ./session
import ./speaker { Speaker, WebSpeaker }
import ./views/home { Home }
import ./views/shelter { Shelter }

with Speaker = WebSpeaker {}

// A game is only erased once the player has said yes.
claim before saving.Saved.erase(_, _, _) { dialog.confirm returned true }

// Only these three write to the browser's storage, and they can't make a blank `Saved` to put
// there.
claim never uses Storage.set except [session.adopt, session.play, session.start_over]
claim never uses saving.Saved.new except [session.saved]
claim never uses saving.Saved.read except [session.saved]

view Page() {
  <div class="page light">
    if session.current is some(game) {
      <Home game={game}/>
    } else {
      <Shelter refusal={session.refusal} on.adopt={session.adopt(value)}/>
    }
    <dialog.ConfirmDialog/>
  </div>
}
