// Why one role went the way that it did, prop by prop.
import ./night { Night }
import ./props { Prop }
import ./roles { Match }

pub type Verdict = chosen | taken(by_role: Text) | lost_tie | outscored | in_wings

pub data Audition { prop: Prop, points: Match, verdict: Verdict }

// Every prop's audition for a role. Those that are onstage come first, and then the best matches.
pub fn auditions(night: Night, dream_index: Int, position: Int) -> List<Audition> {
  role = night.dream(dream_index).roles[position]
  Prop.all
    .map(prop => Audition {
      prop,
      points: role.audition(prop, night.sleeper),
      verdict: verdict_on(prop, night, dream_index, position),
    })
    .sorted_by(audition => (audition.verdict == :in_wings, -audition.points.total()))
}

fn verdict_on(prop: Prop, night: Night, dream_index: Int, position: Int) -> Verdict {
  dream = night.dream(dream_index)
  players = night.players(dream_index)
  own_position = players.find(prop) else return :in_wings
  if own_position == position { return :chosen }
  if own_position < position { return :taken(dream.roles[own_position].title) }

  role = dream.roles[position]
  is_tie = role.score(prop, night.sleeper) == role.score(players[position], night.sleeper)
  if is_tie { :lost_tie } else { :outscored }
}
