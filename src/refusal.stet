// The reasons that the server gives for refusing a command or ending a connection.

pub table Refusal      | explanation: Str {
  unknown_command      | "that isn't a command"
  line_too_long        | "the line is too long"
  hello_first          | "begin with hello NAME"
  bad_name             | "a name is 1 to 32 letters, digits, dots, hyphens and underscores"
  bad_frame            | "a frame is ID#DATA in hex, with an ID up to 1FFFFFFF and at most 8 bytes"
  bad_identifier       | "give one identifier in hex, up to 1FFFFFFF"
  bad_filter           | "give up to 32 filters, each ID:MASK in hex, with both up to 1FFFFFFF"
  bad_echo             | "echo is on or off"
  bad_duration         | "a duration is a whole number of microseconds, up to 10^15"
  bad_lockstep         | "lockstep is on or off"
  bad_time             | "an alarm is off, or a time in microseconds that's later than now, up to 10^15"
  extra_words          | "that command takes no arguments"
  name_taken           | "another connection has that name"
  already_named        | "this connection already has a name"
  queue_full           | "too many of your frames are waiting, so advance the clock"
  bus_full             | "too many frames are waiting, so advance the clock"
  too_many_identifiers | "the reports have no room for another identifier or sender"
  end_of_time          | "the clock can't go that far"
  in_lockstep          | "a client in lockstep can't advance, since it would wait for itself"
  not_in_lockstep      | "only a client in lockstep has an alarm"
  no_turn              | "it isn't your turn"
  clock_busy           | "another client's advance hasn't ended"
  too_slow             | "you fell too far behind the wire, and would have missed frames"
  server_full          | "there's no room for another connection"
}
