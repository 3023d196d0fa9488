// The game is only worth playing if patience wins it, and neglect, force and timidity don't.
import ./game
import ./owners { Owner, moves_of }
import ./reaction { Reaction }
import ./rescue { Rescue }
import ./stars

fn ending(owner: Owner, rescue: Rescue, seed: u32) -> Reaction? {
  game.replay(rescue, seed, moves_of(owner, rescue, seed)).reactions_to(:pile_driver).first()
}

test "small steps get every dog calmly through the pile driver" {
  for rescue in Rescue.all {
    endings = List.filled_by(6, seed => ending(:careful, rescue, u32(seed)))
    expect endings.all(ending => ending?.is_calm() == true)
    expect endings.has(:asleep)
  }
}

test "doing nothing, forcing him and never moving on all end in panic" {
  owner = each(Owner.idle, Owner.reckless, Owner.timid)
  for rescue in Rescue.all {
    for seed in 0..6 { expect ending(owner, rescue, u32(seed)) == :panic }
  }
}

fn stars_of(owner: Owner, rescue: Rescue, seed: u32) -> Int {
  stars.total(game.replay(rescue, seed, moves_of(owner, rescue, seed)))
}

test "following the advice earns more than training only for the pile driver, or hiding" {
  rescue = each(Rescue.biscuit, Rescue.pepper, Rescue.moss)
  for seed in 0..6 {
    advised = stars_of(:advised, rescue, u32(seed))
    expect advised > stars_of(:pile_driver_only, rescue, u32(seed))
    expect advised > stars_of(:kitchen_only, rescue, u32(seed))
  }
}
