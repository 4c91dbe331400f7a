// Parses a signed-in player's line into a request.
import ./refusal { Refusal }
import ./statements { Readings }
import ./words { ObjectName }

pub type Request =
  | query(Query)
  | command(Command)
  | waiting(WaitingCommand)
  | question(ObjectName?)
  | yes_or_no(Bool)
  | skip
  | nothing
  | quit

// A query only reads.
pub type Query =
  | help
  | riddle
  | museum
  | look(ObjectName)
  | notebook(page: Int)
  | history(ObjectName?)
  | scores

pub type Command =
  | add(ObjectName)
  | remove(ObjectName)
  | vouch(Readings)
  | retract(Readings)
  | answer(ObjectName)
  | give_up

pub type WaitingCommand = wait | leave

pub const help = """
  wait                    get in line for a riddle
  leave                   step out of the line
  riddle                  hear your riddle again
  answer OBJECT           name the answer; you have two guesses
  give up                 hear the answer, and be turned away
  museum                  list the objects
  add OBJECT              give the museum an object, as in: add comb
  remove OBJECT           clear out an object that has no confirmed facts
  look OBJECT             see what's been said about an object
  vouch OBJECT FACT       stand behind a fact, as in: vouch comb has teeth
                          a FACT begins: has, has no, can, cannot, is, is not
  retract OBJECT FACT     take back what you vouched for
  question [OBJECT]       have her ask you what she needs to know
  yes, no                 answer her question, which vouches for the fact or its denial
  skip                    pass over her question, and hear the next
  notebook [PAGE]         see which objects she cannot tell apart
  history [OBJECT]        read her past riddles, or just those with one answer
  scores                  see who has the most passages and credit
  quit                    disconnect
  """

pub fn parse(line: [u8]) -> Request {
  typed = words.split(line.utf8_lossy())
  verb = typed.first() else return :nothing
  rest = typed[1..]
  match verb[..] {
    "help" => :query(:help)
    "museum" if rest.is_empty() => :query(:museum)
    "add" => :command(:add(parse_object(rest)))
    "remove" => :command(:remove(parse_object(rest)))
    "look" => :query(:look(parse_object(rest)))
    "vouch" => :command(:vouch(statements.parse(rest)))
    "retract" => :command(:retract(statements.parse(rest)))
    "question" if rest.is_empty() => :question(none)
    "question" => :question(parse_object(rest))
    "yes" if rest.is_empty() => :yes_or_no(true)
    "no" if rest.is_empty() => :yes_or_no(false)
    "skip" if rest.is_empty() => :skip
    "notebook" if rest.is_empty() => :query(:notebook(1))
    "notebook" => :query(:notebook(rest.join(" ").to_int() else fail Refusal.no_such_page))
    "history" if rest.is_empty() => :query(:history(none))
    "history" => :query(:history(parse_object(rest)))
    "wait" if rest.is_empty() => :waiting(:wait)
    "leave" if rest.is_empty() => :waiting(:leave)
    "riddle" if rest.is_empty() => :query(:riddle)
    "answer" => :command(:answer(parse_object(rest)))
    "give" if rest is ["up"] => :command(:give_up)
    "scores" if rest.is_empty() => :query(:scores)
    "quit" if rest.is_empty() => :quit
    else => fail Refusal.unknown_command
  }
}

fn parse_object(typed: [Text]) -> ObjectName {
  words.object_name(typed) else fail Refusal.bad_object
}
