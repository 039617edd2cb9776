// Who is on a connection, what they may do, and what they're waiting for.
import net
import server/auth_throttle
import server/config
import ./awaited { Awaited }
import ./rpc { Refusal }
import ./state { Attendance }

pub data Accounts { tutors: config.Tokens, students: config.Tokens }

pub fn Accounts.from_env() -> Accounts {
  tutors = config.tokens_from_env("TUTORS")
  students = config.tokens_from_env("STUDENTS")
  if tutors.overlaps(students) {
    fail config.exit_error(2, "TUTORS and STUDENTS share a token")
  }

  Accounts { tutors, students }
}

type User = nobody | student(Text) | tutor(Text)

pub type Session {
  socket: net.ConnId,
  accounts: read Accounts,
  user: User = :nobody,
  pub awaited: Awaited = Awaited(),
  pub attendance: Attendance? = none,
}

pub fn Session.new(socket: net.ConnId, accounts: Accounts) -> Session {
  Session { socket, accounts }
}

pub type Role = student | tutor

pub fn Session.sign_in(edit self, role: Role, token: Str) {
  if @is_signed_in() {
    fail Refusal(:conflict, "this connection has already signed in")
  }

  @user = match role {
    :student => :student(owner_of(token, @accounts.students, @socket))
    :tutor => :tutor(owner_of(token, @accounts.tutors, @socket))
  }
}

fn owner_of(token: Str, tokens: config.Tokens, socket: net.ConnId) -> Text {
  match auth_throttle.verify_token_text(socket, token, tokens) {
    :valid(name) => name
    :invalid => fail Refusal(:not_signed_in, "that token is wrong")
    :try_later => fail Refusal(:too_many, "there have been too many wrong tokens")
  }
}

pub fn Session.is_signed_in(self) -> Bool { @user is not :nobody }

pub fn Session.has_tutor(self) -> Bool { @user is :tutor(_) }

pub fn Session.name(self) -> Text fails Refusal {
  match @user {
    :tutor(name) | :student(name) => name
    :nobody => fail Refusal(:not_signed_in, "sign in first")
  }
}

pub spec fn Session.is_tutor(self, name: Str) -> Bool { @user is :tutor(own) and own == name }

// Returns the tutor's name, and refuses anyone else.
pub fn Session.tutor(self) -> Text fails Refusal {
  claim if @user is :tutor(name) { succeeds and result == name } else { fails }

  match @user {
    :tutor(name) => name
    :student(_) => fail Refusal(:forbidden, "only a tutor may do that")
    :nobody => fail Refusal(:not_signed_in, "sign in first")
  }
}
