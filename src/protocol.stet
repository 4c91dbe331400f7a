// Parses a signed-in player's line into a request.
import ./refusal { Refusal }
import ./words { ObjectName }

pub type Request = query(Query) | command(Command) | nothing | quit

// A query only reads.
pub type Query = help | museum

pub type Command = | add(ObjectName)

pub const help = """
  museum                  list the objects
  add OBJECT              give the museum an object, as in: add comb
  quit                    leave
  """

pub fn parse(line: [u8]) -> Request {
  typed = words.split(line.utf8_lossy())
  verb = typed.first() else return :nothing
  rest = typed[1..]
  match verb[..] {
    "help" => :query(:help)
    "museum" if rest.is_empty() => :query(:museum)
    "add" => :command(:add(parse_object(rest)))
    "quit" if rest.is_empty() => :quit
    else => fail Refusal.unknown_command
  }
}

fn parse_object(typed: [Text]) -> ObjectName {
  words.object_name(typed) else fail Refusal.bad_object
}
