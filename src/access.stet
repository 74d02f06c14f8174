// Who may see what. The registrar's own routes take `http.Staff`, and every other route asks here.
import error
import time
import server/http { SignedIn }
import server/saved_state { Tx }
import ./state { State, registrar_role }

type Role = registrar | coach(Text)

// Someone who works for the federation or for one of its clubs.
pub check Viewer { role: Role }

fn identify(state: State, user_id: Str, account_role: Int) -> Viewer {
  if account_role >= registrar_role { return Viewer { role: :registrar } }
  club = state.coaches.get(user_id)
    else fail error.forbidden("the registrar hasn't appointed you as a coach", code: "not_a_coach")
  Viewer { role: :coach(club) }
}

pub fn viewer_for(state: State, caller: SignedIn<Text>) -> Viewer {
  identify(state, caller.id, caller.role)
}

pub fn writer_for(state: State, tx: Tx) -> Viewer { identify(state, tx.user_id, tx.role) }

// Whether the viewer may see this club's players.
pub fn Viewer.acts_for(self, club: Str) -> Bool {
  match @role {
    :registrar => true
    :coach(own) => own == club
  }
}

// Whether the viewer may see this player's name and verdict on a date.
pub fn Viewer.may_see(self, state: State, player: Str, date: time.Date) -> Bool {
  match @role {
    :registrar => true
    :coach(own) => state.has_player(own, player, date)
  }
}

pub fn Viewer.permit(self, club: Str) {
  if not @acts_for(club) {
    fail error.forbidden("that's another club's", code: "other_club")
  }
}
