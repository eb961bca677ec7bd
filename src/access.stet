// Who may do what. A higher role includes the lower ones, and anyone who joins starts at 0.
import server/http

pub const manager_role = 2

pub type Manager = http.Staff<Text>
