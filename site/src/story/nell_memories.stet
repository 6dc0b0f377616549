// What each prop means to Nell.
import ../rules/props { Memory, Prop }

pub fn memory(prop: Prop) -> Memory {
  match prop {
    :bicycle => Memory {
      feeling: :daring,
      title: "No hands on Quarry Hill",
      story: "She was ten, and let go of the handlebars all the way down.",
      echo: "She takes the steep way to work.",
    }
    :candle => Memory {
      feeling: :dread,
      title: "The party nobody came to",
      story: "She set twelve places, and sang the song herself.",
      echo: "She wonders whether anyone in that room would take her side.",
    }
    :drum => Memory {
      feeling: :dread,
      title: "The dropped beat",
      story: "She came in one bar early, and the whole parade turned to look.",
      echo: "She feels every head turning before she has said a word.",
    }
    :lighthouse => Memory {
      feeling: :daring,
      title: "Two hundred and twelve steps",
      story: "Everyone else turned back. She saw the sea from the top.",
      echo: "She ignores the elevator, and climbs all nine floors.",
    }
    :moon => Memory {
      feeling: :comfort,
      title: "The drive home",
      story: "It followed the car for forty miles, just to see her safely in.",
      echo: "The moon is still up, and she lets it walk her to the bus.",
    }
    :overcoat => Memory {
      feeling: :comfort,
      title: "Dad's pocket",
      story: "He walked her to school with her hand in his coat pocket.",
      echo: "She keeps one hand in her pocket, and it stays warm.",
    }
    :radio => Memory {
      feeling: :longing,
      title: "Faraway stations",
      story: "Under the covers, she turned the dial through cities she meant to see.",
      echo: "She catches herself checking the weather in Lisbon.",
    }
    :rowboat => Memory {
      feeling: :longing,
      title: "Her first bridge",
      story: "She lay in the boat, watched the arches pass, and knew what she would be.",
      echo: "She looks at her drawing, and remembers how much she wanted this.",
    }
    :suitcase => Memory {
      feeling: :longing,
      title: "The job she didn't take",
      story: "It stood packed in the hall for a month, and then she unpacked it.",
      echo: "She finds the old offer in a drawer, and reads it twice.",
    }
    :teapot => Memory {
      feeling: :comfort,
      title: "Gran's kitchen",
      story: "Whatever had happened, Gran warmed the pot and said, “Tell it plainly.”",
      echo: "She warms the pot first, and works out how to tell it plainly.",
    }
    :trumpet => Memory {
      feeling: :daring,
      title: "The stolen solo",
      story: "The first trumpet froze, so she stood up in the third row and played it.",
      echo: "She hums eight bars that she once stood up for.",
    }
    :wardrobe => Memory {
      feeling: :dread,
      title: "Hide-and-seek",
      story: "She hid so well that they forgot her, and went in to supper.",
      echo: "She dresses in the same gray as the meeting room.",
    }
  }
}
