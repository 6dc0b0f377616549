// What each prop means to Otto.
import ../rules/props { Memory, Prop }

pub fn memory(prop: Prop) -> Memory {
  match prop {
    :bicycle => Memory {
      feeling: :longing,
      title: "Felix on the handlebars",
      story: "Otto pedaled, and Felix faced forward and shouted what was coming.",
      echo: "He misses having someone to shout what's coming.",
    }
    :candle => Memory {
      feeling: :comfort,
      title: "The winter the lights failed",
      story: "They made wolves on the wall, and always made up before the wick ran out.",
      echo: "His hand makes a wolf on the bedroom wall, all by itself.",
    }
    :drum => Memory {
      feeling: :daring,
      title: "Counting in the band",
      story: "Nobody else would start, so it was always Otto who counted four.",
      echo: "He counts four under his breath, since somebody has to start.",
    }
    :lighthouse => Memory {
      feeling: :longing,
      title: "Two flashes for goodnight",
      story: "For years they signaled across the harbor, from one porch to the other.",
      echo: "He flicks the porch light twice, in broad daylight.",
    }
    :moon => Memory {
      feeling: :daring,
      title: "The midnight swim",
      story: "It was April, the water was black, and he went in first.",
      echo: "He finishes his shower on cold, and roars.",
    }
    :overcoat => Memory {
      feeling: :dread,
      title: "The funeral",
      story: "They stood a yard apart in the rain, and neither closed the gap.",
      echo: "His good coat still seems to smell of rain.",
    }
    :radio => Memory {
      feeling: :comfort,
      title: "The cup final",
      story: "They had one earphone each, and cheered in whispers.",
      echo: "He turns on the sports news, and the kitchen feels less empty.",
    }
    :rowboat => Memory {
      feeling: :daring,
      title: "The borrowed boat",
      story: "At twelve he rowed to the island, without asking whose boat it was.",
      echo: "He looks at the harbor, and it isn't so wide.",
    }
    :suitcase => Memory {
      feeling: :dread,
      title: "The day Felix left",
      story: "He heard it bump down every stair, and stayed in his chair.",
      echo: "He hears a bump on the stairs, and his chest goes tight.",
    }
    :teapot => Memory {
      feeling: :dread,
      title: "Mother's teapot",
      story: "They both wanted it. He said a thing that can't be unsaid.",
      echo: "He hears what he said that day, word for word.",
    }
    :trumpet => Memory {
      feeling: :longing,
      title: "Scales through the wall",
      story: "Felix practiced the same wrong note for six years.",
      echo: "He whistles a scale, and leaves the wrong note in.",
    }
    :wardrobe => Memory {
      feeling: :comfort,
      title: "The submarine",
      story: "It had room for two captains and a tin of biscuits.",
      echo: "He has biscuits for breakfast, like a captain.",
    }
  }
}
