// The props, and the three things that a dream can tell about one.

pub type Scale = small | medium | huge
pub type Shape = round | tall | boxy | long

// What a prop means to a sleeper. The same teapot is a comfort to one and a dread to another.
pub type Feeling = comfort | daring | longing | dread

// There is one prop of each size and shape. They're in alphabetical order, which settles ties.
pub table Prop | label: Str   | scale: Scale | shape: Shape {
  bicycle      | "Bicycle"    | :medium      | :long
  candle       | "Candle"     | :small       | :tall
  drum         | "Drum"       | :medium      | :round
  lighthouse   | "Lighthouse" | :huge        | :tall
  moon         | "Moon"       | :huge        | :round
  overcoat     | "Overcoat"   | :medium      | :tall
  radio        | "Radio"      | :small       | :boxy
  rowboat      | "Rowboat"    | :huge        | :long
  suitcase     | "Suitcase"   | :medium      | :boxy
  teapot       | "Teapot"     | :small       | :round
  trumpet      | "Trumpet"    | :small       | :long
  wardrobe     | "Wardrobe"   | :huge        | :boxy
}

// A sleeper's association with one prop. `story` is told when a dream stirs it, and `echo` is the
// trace that it leaves on the next morning.
pub data Memory { feeling: Feeling, title: Text, story: Text, echo: Text }

test "the props are in alphabetical order, and no two have the same size and shape" {
  names = Prop.all.map(prop => prop.name)
  expect names == names.sorted()
  expect Set.of(Prop.all.map(prop => (prop.scale, prop.shape))).size == 12
}
