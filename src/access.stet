// Who may do what. Anyone who has signed up is a volunteer, and a higher role includes the lower.
import server/http
import server/verbs

pub table Role | rank: Int {
  volunteer    | 0
  writer       | 1
  admin        | 2
}

pub type Writer = verbs.HasRole<Text, 1>

// main.stet makes admins the staff.
pub type Admin = http.Staff<Text>
