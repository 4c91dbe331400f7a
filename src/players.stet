// A player's record.
import server/store

pub type Player { pub readonly password_hash: Text }

pub Player is store.Row

pub fn Player.new(password_hash: Str) -> Player { Player { password_hash } }
