// Signing in, and a user's own account. Nobody can join by themselves, since every account can read
// the withheld text.
import server/backend { Password, Session, User }
import ../share/roles { Role }
import ./access
import ./state { database, State }

pub type UserName = state.UserName

pub fn name_of(db: State, user_id: Str) -> Text { db.names.get(user_id) else "" }

pub data Me { name: Text, role: Role, is_supervisor: Bool }

// Gives none to a visitor.
export query me(user: User?, db: State) -> Me? by anyone {
  member = try user
  Me {
    name: name_of(db, member.id),
    role: roles.with_rank(member.role),
    is_supervisor: access.is_supervisor(member.role),
  }
}

export query my_role(user: User) -> Role { roles.with_rank(user.role) }

export mutation sign_in(edit session: Session, email: Text, password: Password) by anyone {
  safe to repeat

  backend.sign_in(edit session, email, password, database)
}

export mutation change_password(
  edit session: Session,
  user: User,
  old_password: Password,
  new_password: Password,
) {
  backend.change_password(edit session, user, old_password, new_password, database, (_, _) => {})
}
