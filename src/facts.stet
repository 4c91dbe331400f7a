// What players have said about one trait of one object, and whether that settles it.
import server/store
import ./words { PlayerName }

pub type Fact {
  // Whether each witness says that the trait holds. A player has one voice, however often they
  // vouch.
  pub readonly voices: Map<PlayerName, Bool> = Map(),
  pub readonly article: Text? = none,  // from the last witness to affirm it alone
}

pub Fact is store.Row

pub fn Fact.new() -> Fact { Fact {} }

// How far one side has to lead the other.
pub const lead_to_confirm = 2

pub fn Fact.count(self, holds: Bool) -> Size { @voices.count((_, voice) => voice == holds) }

pub spec fn Fact.confirmed(self) -> Bool? {
  yes = @voices.count((_, voice) => voice)
  no = @voices.count((_, voice) => not voice)
  if yes >= no + 2 { some(true) } else if no >= yes + 2 { some(false) } else { none }
}

// Whether the other witnesses would confirm the trait or its denial, if this player had never
// spoken.
pub spec fn Fact.stands_without(self, player: PlayerName) -> Bool {
  yes = @voices.count((_, voice) => voice) - Int(@voices.get(player) == true)
  no = @voices.count((_, voice) => not voice) - Int(@voices.get(player) == false)
  yes >= no + 2 or no >= yes + 2
}

// Whether the trait is confirmed to hold, or confirmed not to. It's none while that's unknown.
pub fn Fact.verdict(self) -> Bool? {
  claim result == @confirmed()

  // Neither silence nor a lone player settles anything.
  claim if @voices.size < 2 { result is none }

  lead = @count(true) - @count(false)
  if lead.abs() >= lead_to_confirm { lead > 0 } else { none }
}

// Whether one more voice could confirm the trait or its denial.
pub fn Fact.is_one_voice_short(self) -> Bool {
  (@count(true) - @count(false)).abs() == lead_to_confirm - 1
}

// What the verdict would be if this player retracted.
pub fn Fact.verdict_without(self, player: PlayerName) -> Bool? {
  claim (result is not none) == @stands_without(player)

  var others = copy self
  others.retract(player)
  others.verdict()
}

// An article can change the meaning, as in "has a little water", so a witness words a fact only
// while nobody else affirms it.
pub fn Fact.vouch(edit self, witness: PlayerName, holds: Bool, article: Text?) {
  if holds and not @voices.any((other, voice) => voice and other != witness) { @article = article }
  @voices[witness] = holds
}

pub fn Fact.retract(edit self, witness: PlayerName) { @voices.swap_remove(witness) }
