// Where his bed can be. The kitchen is further from the site, and has noises of its own.

pub table Room | title: Str {
  living_room  | "living room"
  kitchen      | "kitchen"
}

pub fn Room.other(self) -> Room {
  claim result != self

  if self == :kitchen { :living_room } else { :kitchen }
}
