// Otto's four dreams.
import ../rules/roles { Role }
import ../rules/script { Dream, Script }

pub const tonight = Script {
  needs: [:bicycle, :candle, :lighthouse, :drum],
  dreams: [station, seabed, snow, cake],
}

const station = Dream {
  title: "The Eleven-Year Delay",
  setting: "The railway regrets everything.",
  backdrop: :station,
  roles: [
    Role {
      title: "The Inspector",
      part: :judge,
      scale: :medium,
      shape: :tall,
      line: "The * punches Otto's ticket until there's none left.",
    },
    Role {
      title: "The Night Train",
      part: :leaver,
      scale: :huge,
      shape: :long,
      line: "The * pulls out with a familiar face at the window.",
    },
    Role {
      title: "The Waiting Room",
      part: :shelter,
      scale: :huge,
      shape: :boxy,
      line: "Otto settles inside the *, where it's always nearly time.",
    },
    Role {
      title: "The Stout Porter",
      part: :hero,
      scale: :medium,
      shape: :round,
      line: "The * leaps the barrier and shouts, “We can still catch it!”",
    },
  ],
}

const seabed = Dream {
  title: "The Court of Herrings",
  setting: "All rise, slowly, in a stream of bubbles.",
  backdrop: :seabed,
  roles: [
    Role {
      title: "Judge Pufferfish",
      part: :judge,
      scale: :small,
      shape: :round,
      line: "The * swells up and asks who started it.",
    },
    Role {
      title: "The Defense",
      part: :friend,
      scale: :small,
      shape: :boxy,
      line: "The * submits that they were both very tired.",
    },
    Role {
      title: "The Bailiff Crab",
      part: :pursuer,
      scale: :medium,
      shape: :boxy,
      line: "The * comes at him sideways with a summons.",
    },
    Role {
      title: "The Whale",
      part: :escape,
      scale: :huge,
      shape: :long,
      line: "The * offers him a lift to the surface.",
    },
  ],
}

const snow = Dream {
  title: "The Frozen Harbor",
  setting: "For once, he could simply walk across.",
  backdrop: :snow,
  roles: [
    Role {
      title: "The Snowplow",
      part: :pursuer,
      scale: :medium,
      shape: :boxy,
      line: "The * grinds after him, burying his footprints.",
    },
    Role {
      title: "The Far Porch",
      part: :prize,
      scale: :huge,
      shape: :tall,
      line: "The * glows on the other shore, and gets no nearer.",
    },
    Role {
      title: "The Robin",
      part: :friend,
      scale: :small,
      shape: :round,
      line: "The * lands on his shoulder and keeps his ear warm.",
    },
    Role {
      title: "The Sled",
      part: :escape,
      scale: :medium,
      shape: :boxy,
      line: "The * noses his hand, and points across the ice.",
    },
  ],
}

const cake = Dream {
  title: "The North Face of the Cake",
  setting: "There are seventy candles, and the air is getting thin.",
  backdrop: :cake,
  roles: [
    Role {
      title: "The Doorman",
      part: :judge,
      scale: :medium,
      shape: :tall,
      line: "The * can't find Otto on the list.",
    },
    Role {
      title: "The Great Cherry",
      part: :hero,
      scale: :huge,
      shape: :round,
      line: "The * rolls uphill, clearing a way through the icing.",
    },
    Role {
      title: "The Invitation",
      part: :prize,
      scale: :small,
      shape: :long,
      line: "The * flutters past with his name inside.",
    },
    Role {
      title: "The Old Bunk Bed",
      part: :shelter,
      scale: :huge,
      shape: :boxy,
      line: "The * has the bottom bunk made up for him.",
    },
  ],
}
