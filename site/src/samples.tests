// Noises and moves that tests share. model.tests and fingerprint.tests keep their own.
import ./game { Move }
import ./noise { Noise }

// On his first day, Biscuit's unease about these is 15, 35, 55 and 110. So he sleeps through the
// hum, is curious about the tinkle, is watchful of the clash, and warns at the slam.
pub const hum = Noise(0, 0, 3)
pub const tinkle = Noise(0, 2, 3)
pub const clash = Noise(0, 4, 3)
pub const slam = Noise(3, 5, 0)

// Ends this many days, with no practice.
pub fn end_days(count: Int) -> List<Move> { List.filled(count, Move.next_day) }

// Makes each of these noises in turn.
pub fn practices(noises: [Noise]) -> List<Move> { noises.map(noise => Move.practice(noise)) }
