// How each prop gives itself away in a role that doesn't suit it.
import ../rules/props { Feeling, Prop }

pub table flop(prop: Prop, wanted: Feeling) -> Str {
  :bicycle    | :comfort => "It's mostly gaps, and rather drafty."
  :bicycle    | :daring  => "It falls over as soon as it stops talking."
  :bicycle    | :longing => "It spoils the mood by ringing its bell."
  :bicycle    | :dread   => "Its threat comes out as “ding.”"
  :candle     | :comfort => "It means well, but it drips."
  :candle     | :daring  => "It flinches at every breeze."
  :candle     | :longing => "It melts before it can be missed."
  :candle     | :dread   => "It has to ask everyone not to breathe out."
  :drum       | :comfort => "It can't say “there, there” below a boom."
  :drum       | :daring  => "It does a long roll, and nothing follows."
  :drum       | :longing => "It ends the sad part with “ba-dum.”"
  :drum       | :dread   => "People keep dancing to it."
  :lighthouse | :comfort => "It's dazzling, every nine seconds."
  :lighthouse | :daring  => "It turns out to be attached to a rock."
  :lighthouse | :longing => "It's hard to miss, in either sense."
  :lighthouse | :dread   => "It can't help warning everyone first."
  :moon       | :comfort => "It's a little distant."
  :moon       | :daring  => "It's just going through a phase."
  :moon       | :longing => "Everyone knows it'll be back tomorrow."
  :moon       | :dread   => "It tries to scowl, and beams."
  :overcoat   | :comfort => "It smells too much of mothballs."
  :overcoat   | :daring  => "It shrugs, having nothing but shoulders."
  :overcoat   | :longing => "It has been left hanging, and it shows."
  :overcoat   | :dread   => "There's clearly nobody in it."
  :radio      | :comfort => "It breaks off for the traffic news."
  :radio      | :daring  => "It loses the signal at the best part."
  :radio      | :longing => "Its big moment has a jingle."
  :radio      | :dread   => "Someone turns it down."
  :rowboat    | :comfort => "It's damp, and there's a fish in it."
  :rowboat    | :daring  => "It has one oar, and goes round in circles."
  :rowboat    | :longing => "It runs aground halfway through its sigh."
  :rowboat    | :dread   => "It has to stop and bail itself out."
  :suitcase   | :comfort => "It has too much baggage of its own."
  :suitcase   | :daring  => "It waits for someone to carry it."
  :suitcase   | :longing => "It comes round again on the carousel."
  :suitcase   | :dread   => "It snarls, and socks fall out."
  :teapot     | :comfort => "It sloshes at the tender moment."
  :teapot     | :daring  => "It gets up steam, and only whistles."
  :teapot     | :longing => "It has gone cold, and nobody minds."
  :teapot     | :dread   => "It keeps stopping to offer everyone tea."
  :trumpet    | :comfort => "Its lullaby is reveille."
  :trumpet    | :daring  => "It's all fanfare."
  :trumpet    | :longing => "It goes “wah, wah, waaah.”"
  :trumpet    | :dread   => "It draws a terrible breath, and says “parp.”"
  :wardrobe   | :comfort => "The hangers keep poking."
  :wardrobe   | :daring  => "It needs four people to get it started."
  :wardrobe   | :longing => "Its acting is wooden."
  :wardrobe   | :dread   => "Its doors swing open on a row of cardigans."
}
