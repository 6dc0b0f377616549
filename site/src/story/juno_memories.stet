// What each prop means to Juno.
import ../rules/props { Memory, Prop }

pub fn memory(prop: Prop) -> Memory {
  match prop {
    :bicycle => Memory {
      feeling: :dread,
      title: "The scratch on the car",
      story: "She owned up that time, and the shouting went on until bedtime.",
      echo: "She remembers what happened the last time that she owned up.",
    }
    :candle => Memory {
      feeling: :daring,
      title: "Pinching out the flame",
      story: "She licked her fingers and did it fast, and it hardly hurt.",
      echo: "She decides that some things are best done fast.",
    }
    :drum => Memory {
      feeling: :longing,
      title: "The loudest band in the world",
      story: "She and Theo had one song, and the neighbors knew it by heart.",
      echo: "She taps their song on her cereal bowl, and it needs the other half.",
    }
    :lighthouse => Memory {
      feeling: :comfort,
      title: "The night-light",
      story: "It stays on whether she has been good or not.",
      echo: "She pats the night-light before she turns it off.",
    }
    :moon => Memory {
      feeling: :dread,
      title: "The witness",
      story: "It was in the classroom window when she opened the cage. It saw.",
      echo: "She keeps the curtains shut, in case the moon is still there.",
    }
    :overcoat => Memory {
      feeling: :daring,
      title: "One very tall man",
      story: "She stood on Theo's shoulders and asked for one adult ticket.",
      echo: "She practices in the mirror, in her very tall voice.",
    }
    :radio => Memory {
      feeling: :longing,
      title: "Over and out",
      story: "Theo calls on the walkie-talkie every night. Last night he didn't.",
      echo: "She checks the walkie-talkie's batteries, but they're fine.",
    }
    :rowboat => Memory {
      feeling: :comfort,
      title: "The lost oar",
      story: "Grandpa dropped it, said, “That was me,” and they laughed all the way in.",
      echo: "She tries saying “That was me,” the way that Grandpa does.",
    }
    :suitcase => Memory {
      feeling: :comfort,
      title: "Mom coming home",
      story: "The wheels rattle up the path, and then everything is all right.",
      echo: "She listens to Mom rattling about downstairs.",
    }
    :teapot => Memory {
      feeling: :longing,
      title: "Mud tea",
      story: "Theo really drank some, so that she wouldn't feel bad.",
      echo: "She thinks about someone who drank mud for her.",
    }
    :trumpet => Memory {
      feeling: :dread,
      title: "The recital",
      story: "No sound came out, and two hundred people waited.",
      echo: "Her throat closes up, just as it did on the stage.",
    }
    :wardrobe => Memory {
      feeling: :daring,
      title: "Checking for the monster",
      story: "One night she got up and opened the door herself. It was coats.",
      echo: "She flings open the wardrobe, and it's still only coats.",
    }
  }
}
