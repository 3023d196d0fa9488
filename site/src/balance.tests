// The game is only worth playing if patience wins it, and neglect, force and timidity don't.
import ./game
import ./owners { Owner, moves_of }
import ./reaction { Reaction }
import ./rescue { Rescue }

fn ending(owner: Owner, rescue: Rescue, seed: u32) -> Reaction? {
  game.replay(rescue, seed, moves_of(owner, rescue, seed)).reactions_to(:pile_driver).first()
}

test "small steps get every dog calmly through the pile driver" {
  for rescue in Rescue.all {
    endings = List.filled_by(6, seed => ending(:careful, rescue, u32(seed)))
    expect endings.all(ending => ending?.is_calm() == true)
    expect endings.has(:asleep)
  }
}

test "doing nothing, forcing him and never moving on all end in panic" {
  owner = each(Owner.idle, Owner.reckless, Owner.timid)
  for rescue in Rescue.all {
    for seed in 0..6 { expect ending(owner, rescue, u32(seed)) == :panic }
  }
}
