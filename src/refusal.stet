// Why a request was refused, and what the player is told. A refused request changes nothing.
pub table Refusal    | message: Str {
  bad_name           | "A name is 1 to 20 letters, digits or hyphens."
  bad_password       | "A password needs at least 8 characters, and mustn't be a common one."
  password_too_long  | "That password is too long."
  name_taken         | "That name is taken. If it's yours, type: login NAME PASSWORD"
  wrong_password     | "That name and password don't match."
  too_many_players   | "The road is full, and can take no new players."
  too_many_attempts  | "There have been too many attempts. Try again later."
  unknown_command    | "She doesn't follow you. Type: help"
  bad_object         | "Name an object in up to 40 letters, digits, spaces, hyphens or apostrophes."
  object_exists      | "The museum already has that."
  object_stored      | "That's already in the storeroom."
  museum_full        | "The museum is full."
  too_many_donations | "You've given as many objects as one player may."
  bad_statement      | "Say that an object has, can or is something, as in: vouch comb cannot eat"
  no_such_object     | "The museum has no such object. Type: museum, or: add OBJECT"
  not_vouched        | "You haven't vouched for that."
  too_many_facts     | "That object's label has no room for a new fact."
  too_many_vouches   | "You've vouched for as many facts about that object as one player may."
  object_described   | "An object stays while it has a confirmed fact."
  others_agree       | "Other players agree on a fact about it, so you can't remove it on your own."
  object_too_new     | "Only its donor may remove an object in its first ten minutes."
  no_such_page       | "Her notebook has no such page."
  already_waiting    | "You're already in line."
  not_waiting        | "You aren't in line."
  riddle_unanswered  | "You already have a riddle. To hear it again, type: riddle"
  no_riddle          | "You have no riddle. To get one, type: wait"
  turned_away        | "She turned you away. You may get in line again 30 seconds after that."
  too_many_riddles   | "She has asked you 100 riddles today. Come back after midnight UTC."
  no_question        | "She has no question open with you. Type: question"
  not_a_choice       | "That wasn't in the museum when she asked, so it doesn't count. Type: museum"
}
