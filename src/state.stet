// The stored data, and the rules that every change to it has to follow.
import unicode
import server/saved_state { Tx }
import server/store

// The role number that sign-in gives an organizer. Everyone else has 0.
pub const organizer_level = 1

pub const max_teams = 512

pub type Name = Text
  where not unicode.trim(it).is_empty() and it.char_count() <= 100, "must have 1 to 100 characters"

pub data Team { name: Name }
pub data TeamIndexes { name: store.Index<Text> }

pub TeamIndexes is store.Indexes<Text, Team> {
  fn add_keys(edit self, _id: Text, team: Team) { @name.add_unique(unicode.name_key(team.name)) }
}

pub type State { pub teams: store.Table<Text, Team, store.InMemory, TeamIndexes> = store.Table() }

pub State is store.Tables

pub const database = saved_state.Database<State>.new()

pub State is saved_state.Stored {
  // This runs after every change, whichever route made it. If a rule is broken, nothing is saved.
  fn rules(before: State, after: State, edit tx: Tx) {
    State { teams } = after  // A new table won't compile until it's listed here.

    is_organizer = tx.role == organizer_level
    organizer_keeps_teams = teams.all_changes(before.teams, (_, _, _) => is_organizer)
    tx.guard_rule("only an organizer changes the teams", organizer_keeps_teams)

    tx.guard_rule("the teams fit", teams.size() <= max_teams, message: "There are too many teams.")
  }
}
