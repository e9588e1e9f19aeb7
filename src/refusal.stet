// The reasons that the server gives for refusing a command or ending a connection.

pub table Refusal | explanation: Str {
  unknown_command | "that isn't a command"
  line_too_long   | "the line is too long"
  hello_first     | "begin with hello NAME"
  bad_name        | "a name is 1 to 32 letters, digits, dots, hyphens and underscores"
  name_taken      | "another connection has that name"
  already_named   | "this connection already has a name"
  server_full     | "there's no room for another connection"
}
