// A player's record.
import server/store

pub type PlayerName = Text where is_player_name(it)

fn is_player_name(text: Str) -> Bool {
  1 <= text.size <= 20 and text.bytes.all(c => c is 'a'..='z' | '0'..='9' | '-')
}

pub type Player { pub readonly password_hash: Text }

pub Player is store.Row

pub fn Player.new(password_hash: Str) -> Player { Player { password_hash } }
