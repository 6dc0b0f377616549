// The crew's report on a night that's over: what each dream cost and did, and where it went wrong.
import ./morning
import ./night { Night, stirred_by, stirs }
import ./lookahead { first_hopeless_dream }
import ./props { Prop }
import ./script { dreams_a_night }

pub type Blame = stirred_dread | left_no_way

// `players` are in the order of the dream's roles.
pub data DreamReport { moves: Size, players: List<Prop>, stirred: List<Prop>, blame: Blame? }

pub fn report_on(night: Night) -> List<DreamReport> {
  require night.phase == :awake

  // Each dream is reported as it was played.
  claim result.size == 4
  claim every index, dream in result {
    dream.moves == night.moves_before(index) and dream.players == night.players(index)
  }

  claim every index, dream in result {
    every prop: Prop {
      dream.stirred.has(prop)
        == stirs(prop, night.dream(index).roles, night.scenes[index], night.sleeper)
    }
  }

  // It gives away no memory that wasn't stirred.
  claim every dream in result {
    every prop in dream.stirred { night.has_stirred(prop) }
  }

  // Without a breakthrough exactly one dream is marked, and for dread just if it stirred some.
  claim result.count(dream => dream.blame is not none)
    == Int(morning.after(night).outcome != :breakthrough)
  claim every dream in result {
    has_dread = any prop in dream.stirred { night.sleeper.feeling(prop) == :dread }
    if dream.blame is some(blame) { (blame == :stirred_dread) == has_dread }
  }

  var dreams = List.filled_by(dreams_a_night, index => DreamReport {
    moves: night.moves_before(index),
    players: night.players(index),
    stirred: stirred_by(night.dream(index).roles, night.scenes[index], night.sleeper),
    blame: none,
  })

  if morning.after(night).outcome != :breakthrough {
    edit lost = dreams[first_hopeless_dream(night)]
    has_dread = lost.stirred.any(prop => night.sleeper.feeling(prop) == :dread)
    lost.blame = if has_dread { :stirred_dread } else { :left_no_way }
  }

  dreams
}
