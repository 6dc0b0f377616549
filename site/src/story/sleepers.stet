// The three heads that the crew can work in.
import json { Json }
import ../rules/props { Feeling, Memory, Prop }
import ../rules/script { Script }
import ./juno_dreams
import ./juno_memories
import ./nell_dreams
import ./nell_memories
import ./otto_dreams
import ./otto_memories

pub table Sleeper | label: Str | about: Str             | difficulty: Str {
  nell            | "Nell"     | "29, draws bridges"    | "A gentle night"
  otto            | "Otto"     | "74, retired ferryman" | "A restless night"
  juno            | "Juno"     | "9, hamster monitor"   | "A wild night"
}

pub Sleeper is Json

pub fn Sleeper.problem(self) -> Str {
  match self {
    :nell => "At nine tomorrow, her boss will present her bridge as his own."
    :otto => "His brother Felix turns seventy tomorrow. They haven't spoken in eleven years."
    :juno => "She let the class hamster out, and her best friend Theo got the blame."
  }
}

pub fn Sleeper.memory(self, prop: Prop) -> Memory {
  match self {
    :nell => nell_memories.memory(prop)
    :otto => otto_memories.memory(prop)
    :juno => juno_memories.memory(prop)
  }
}

pub fn Sleeper.feeling(self, prop: Prop) -> Feeling { @memory(prop).feeling }

pub fn Sleeper.script(self) -> read Script {
  match self {
    :nell => nell_dreams.tonight
    :otto => otto_dreams.tonight
    :juno => juno_dreams.tonight
  }
}

test "every role's line has one place for its prop" (sleeper: Sleeper) {
  for dream in sleeper.script().dreams {
    for role in dream.roles { expect role.line.split('*').list().size == 2 }
  }
}

test "every sleeper has three memories of each feeling" (sleeper: Sleeper, feeling: Feeling) {
  expect Prop.all.count(prop => sleeper.feeling(prop) == feeling) == 3
}
