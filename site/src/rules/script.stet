// What a sleeper's night has in store, before the crew has touched anything.
import ./props { Prop }
import ./roles { Role }

pub const dreams_a_night = 4

// The stage has one mark for each role, so there's always a part for whatever is left on it.
pub const marks = 4

pub type Backdrop =
  | office
  | flood
  | pencils
  | bridge
  | station
  | seabed
  | snow
  | cake
  | classroom
  | circus
  | sawdust
  | space

// The roles are in the order in which they choose their props.
pub data Dream { title: Text, setting: Text, backdrop: Backdrop, roles: List<Role> }
  where roles.size == marks

// `needs` are the props whose memories, all stirred in one night, show the sleeper the way through
// their problem.
pub data Script { needs: List<Prop>, dreams: List<Dream> }
  where needs.size > 0 and dreams.size == dreams_a_night
