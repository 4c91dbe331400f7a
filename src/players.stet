// A player's record, and the riddle that they face.
import server/store
import ./refusal { Refusal }
import ./riddles { Riddle }

// A riddle that has been asked of one traveler. It's theirs until it ends, even if they disconnect.
pub data Trial { number: Int, riddle: Riddle, recital: Text }

pub fn Trial.text(self) -> Text { "Riddle {@number}: {@recital}" }

pub type Player { pub readonly password_hash: Text, pub readonly trial: Trial? = none }

pub Player is store.Row

pub fn Player.new(password_hash: Str) -> Player { Player { password_hash } }

pub fn Player.check_may_wait(self) {
  if @trial is not none { fail Refusal.riddle_unanswered }
}

pub fn Player.begin_trial(edit self, trial: Trial) {
  require @trial is none

  @trial = trial
}
