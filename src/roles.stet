// The people at a bonspiel.

// A skip's role holds the id of their team.
pub type Role = organizer | umpire | skip(Text)

pub fn Role.name(self) -> Str {
  match self {
    :organizer => "organizer"
    :umpire => "umpire"
    :skip(_) => "skip"
  }
}

pub fn Role.team(self) -> Text? {
  if self is :skip(team) { team } else { none }
}

// Someone who is signed in.
pub data Actor { id: Text, name: Text, role: Role }
