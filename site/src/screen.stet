// Which screen a resting player is on.
import ./family { Family }

// `paused` is partway through a round, or anywhere in a visit.
pub type Screen = opening | new_room | paused | closing

pub fn of(badgers: Family) -> Screen {
  spec answered = badgers.first_round_answers.size
  claim (result == :opening) == badgers.all_answers().is_empty()
  claim (result == :new_room) == (answered is 8 | 16 | 24 | 32 | 40 and badgers.visiting is none)
  claim (result == :closing) == (answered == 48 and badgers.visiting is none)

  // A new game and a finished one are both between rounds too, so they have to be ruled out first.
  if badgers.first_round_answers.is_empty() { return :opening }
  if not badgers.has_pairs_left() { return :closing }
  if badgers.is_between_rounds() { :new_room } else { :paused }
}
